// Finds the spans that conflict with a given one.

import ./interval_tree { IntervalTree, Owner }
import ./spans { Mode, Offset, Span }

// Shared spans have a tree of their own, so that a reader never has to look at other readers.
pub type SpanTrees { shared: IntervalTree, exclusive: IntervalTree }

pub fn SpanTrees.new() -> SpanTrees {
  SpanTrees { shared: IntervalTree(), exclusive: IntervalTree() }
}

pub fn SpanTrees.insert(edit self, spans: [Span], owner: Owner) {
  for span in spans { @of_mode(span.mode).insert(span.range, owner) }
}

pub fn SpanTrees.remove(edit self, spans: [Span], owner: Owner) {
  for span in spans { @of_mode(span.mode).remove(span.range, owner) }
}

// Returns the owner's span that starts there, if it has one.
pub fn SpanTrees.find(self, start: Offset, owner: Owner) -> Span? {
  if @shared.find(start, owner) is some(range) { return Span { range, mode: :shared } }

  Span { range: try @exclusive.find(start, owner), mode: :exclusive }
}

// Calls `test` with each span that conflicts with this one, until it returns true.
pub fn SpanTrees.any_conflict(self, span: Span, test: fn(Span, Owner) -> Bool) -> Bool {
  @exclusive.any_overlap(
    span.range,
    (range, owner) => test(Span { range, mode: :exclusive }, owner),
  )
    or (span.mode is :exclusive
      and @shared.any_overlap(
        span.range,
        (range, owner) => test(Span { range, mode: :shared }, owner),
      ))
}

fn SpanTrees.of_mode(self, mode: Mode) -> edit IntervalTree {
  match mode {
    :shared => @shared
    :exclusive => @exclusive
  }
}
