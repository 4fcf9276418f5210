// A fence stands in for all of the wide spans, which would otherwise need a mark in every stripe.
// The arbiter moves it, and each stripe has a copy. Whatever conflicts with it goes to the arbiter.

import ./spans { Range, Span, no_bytes }

// Copies can reach a stripe out of order, so it keeps the one with the highest version.
internal data Fence { span: Span = no_bytes, version: Int = 0 }

// Returns the least span that conflicts with everything that either of these does.
pub fn hull(one: Span, other: Span) -> Span {
  claim every rival: Span {
    if one.conflicts_with(rival) or other.conflicts_with(rival) { result.conflicts_with(rival) }
  }

  claim encloses(result, one) and encloses(result, other)

  if one.range.is_empty() { return other }
  if other.range.is_empty() { return one }

  start = min(one.range.start, other.range.start)
  end = max(one.range.end, other.range.end)
  Span {
    range: Range { start, end },
    mode: if one.mode is :shared { other.mode } else { :exclusive },
  }
}

pub fn hull_of_all(spans: [Span]) -> Span {
  claim every span in spans { encloses(result, span) }

  var whole = no_bytes
  for span in spans { whole = hull(whole, span) }

  whole
}

// Whether `outer` has all of the bytes of `inner`, and has them exclusively if that does.
pub spec fn encloses(outer: Span, inner: Span) -> Bool {
  inner.range.is_empty()
    or (outer.range.start <= inner.range.start
      and inner.range.end <= outer.range.end
      and (outer.mode is :exclusive or inner.mode is :shared))
}
