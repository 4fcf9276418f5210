// Whether two requests conflict, without reading all of their spans each time that one is edited.

part of requests

// A request with more spans than this is *long*. Reading the spans of any other is quick enough.
const max_short_size = 32

// The exclusive spans of each long request that has shared ones too. A reader's span may lie over
// thousands of those shared spans, and conflict with none of them.
type WriteIndexes = Map<Owner, SpanTrees>

// For a long request, a byte near which it was last found to conflict with another. It only says
// where to look first, so it may be out of date.
pub type Hints = Map<Owner, Offset>

// It's quickest if they conflict close to the byte `near`.
pub fn Requests.conflict(self, one: Owner, other: Owner, near: Offset) -> Bool {
  claim result == in_conflict(@spans(one), @spans(other))

  @find_conflict_outward(one, other, near) is not none
}

// The same, but it's also quick if they conflict where they did before, however far away that is.
pub fn Requests.still_conflict(
  self,
  one: Owner,
  other: Owner,
  near: Offset,
  edit hints: Hints,
) -> Bool {
  claim result == in_conflict(@spans(one), @spans(other))

  if min(@span_count(one), @span_count(other)) <= max_short_size {
    return @conflict(one, other, near)
  }

  // Each has a hint, since a holder may have several waiters, and a waiter several blockers.
  for slot in [one, other] {
    hint = hints.get(slot) else continue
    if @find_conflict_in_reach(one, other, hint, 1) is not none
        or @find_conflict_in_reach(other, one, hint, 1) is not none {
      return true
    }
  }

  found = @find_conflict_outward(one, other, near) else return false
  hints[one] = found
  hints[other] = found
  true
}

// Returns the start of a span of either request that conflicts with the other.
//
// The search widens from the byte `near`. A holder that gives up its spans one by one then reads
// only as far as the nearest conflict that's left, and not again through those that it has cleared.
fn Requests.find_conflict_outward(self, one: Owner, other: Owner, near: Offset) -> Offset? {
  claim (result is not none) == in_conflict(@spans(one), @spans(other))

  (shorter, longer) = if @span_count(one) <= @span_count(other) {
    (one, other)
  } else {
    (other, one)
  }

  var reach: Size = 2
  while reach < @span_count(shorter) {
    if @find_conflict_in_reach(shorter, longer, near, reach) is some(start) { return start }
    reach *= 4
  }

  @find_conflict_among(@at(shorter).footprint.spans(), longer)
}

// Tries only `reach` of the first request's spans on each side of the byte.
fn Requests.find_conflict_in_reach(
  self,
  one: Owner,
  other: Owner,
  byte: Offset,
  reach: Size,
) -> Offset? {
  claim if result is not none { in_conflict(@spans(one), @spans(other)) }

  @find_conflict_among(@at(one).footprint.spans_around(byte, reach), other)
}

// Returns the start of one of the spans that conflicts with the request.
fn Requests.find_conflict_among(self, spans: [Span], slot: Owner) -> Offset? {
  claim (result is not none) == in_conflict(spans, @spans(slot))

  spans.first_where(span => @has_conflict(slot, span))?.range.start
}

fn Requests.has_conflict(self, slot: Owner, span: Span) -> Bool {
  claim result == any own in @spans(slot) { own.conflicts_with(span) }

  if span.mode is :shared and @writes.get(slot) is some(trees) { return trees.has_conflict(span) }

  @at(slot).footprint.has_conflict(span)
}

pub fn Requests.span_count(self, slot: Owner) -> Int { @at(slot).footprint.spans().size }

// Follows a change to a request's spans, after which it has `spans`.
fn reindex(edit writes: WriteIndexes, slot: Owner, spans: [Span], removed: [Span], added: [Span]) {
  if edit writes.get(slot) is some(trees) {
    trees.remove(exclusive_of(removed), slot)
    trees.insert(exclusive_of(added), slot)
  } else if spans.size > max_short_size and added.any(span => span.mode is :shared) {
    var trees = SpanTrees()
    trees.insert(exclusive_of(spans), slot)
    writes[slot] = trees
  }
}

// The claims above are written in these terms.

// Whether the trees have just the footprint's exclusive spans.
spec fn is_index_of(trees: SpanTrees, slot: Owner, footprint: Footprint) -> Bool {
  every span: Span, owner: Owner {
    trees.count(span, owner)
      == if owner == slot and span.mode is :exclusive {
        footprint.spans().count_of(span)
      } else {
        0
      }
  }
}
