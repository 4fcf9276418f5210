// Finds the spans that conflict with a given one.

import ./interval_tree { IntervalTree, Item, Owner }
import ./spans { Mode, Offset, Span }

// Shared spans have a tree of their own, so that a reader never has to look at other readers.
pub type SpanTrees { shared: IntervalTree, exclusive: IntervalTree }

pub fn SpanTrees.new() -> SpanTrees {
  SpanTrees { shared: IntervalTree(), exclusive: IntervalTree() }
}

pub fn SpanTrees.insert(edit self, spans: [Span], owner: Owner) {
  for span in spans { @of_mode(span.mode).insert(span.range, owner) }
}

pub fn SpanTrees.remove(edit self, spans: [Span], owner: Owner) {
  for span in spans { @of_mode(span.mode).remove(span.range, owner) }
}

// Returns the owner's span that starts there, if it has one.
pub fn SpanTrees.find(self, start: Offset, owner: Owner) -> Span? {
  if @shared.find(start, owner) is some(range) { return Span { range, mode: :shared } }

  Span { range: try @exclusive.find(start, owner), mode: :exclusive }
}

// Whether some span conflicts with this one, and has an owner that passes the test.
pub fn SpanTrees.any_conflict(self, span: Span, test: pure fn(Owner) -> Bool) -> Bool {
  @exclusive.any_overlap(span.range, test)
    or (span.mode is :exclusive and @shared.any_overlap(span.range, test))
}

pub fn SpanTrees.has_conflict(self, span: Span) -> Bool { @any_conflict(span, _ => true) }

// Adds the range and the owner of each span that conflicts with this one to `found`.
pub fn SpanTrees.find_conflicts(self, span: Span, edit found: List<Item>) {
  @exclusive.find_overlaps(span.range, edit found)
  if span.mode is :exclusive { @shared.find_overlaps(span.range, edit found) }
}

fn SpanTrees.of_mode(self, mode: Mode) -> edit IntervalTree {
  match mode {
    :shared => @shared
    :exclusive => @exclusive
  }
}
