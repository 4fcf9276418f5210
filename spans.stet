// Ranges of bytes, the ways to lock them, and when two locks can't be held together.

pub type Offset = Int where 0 <= it

// The bytes from `start` up to `end`, which isn't included.
pub data Range { start: Offset, end: Offset } where start <= end

pub type Mode = shared | exclusive

// A range, and how it's locked.
pub data Span { range: Range, mode: Mode }

pub const no_bytes = Span { range: Range { start: 0, end: 0 }, mode: :shared }

pub fn reading(start: Offset, end: Offset) -> Span {
  require start <= end

  Span { range: Range { start, end }, mode: :shared }
}

pub fn writing(start: Offset, end: Offset) -> Span {
  require start <= end

  Span { range: Range { start, end }, mode: :exclusive }
}

pub fn Range.is_empty(self) -> Bool { @start == @end }

// Whether the two have a byte in common, which at least one of them writes.
pub fn Span.conflicts_with(self, other: Span) -> Bool {
  claim result == any byte: Int {
    @range.start <= byte < @range.end
      and other.range.start <= byte < other.range.end
      and not (@mode is :shared and other.mode is :shared)
  }

  max(@range.start, other.range.start) < min(@range.end, other.range.end)
    and (@mode is :exclusive or other.mode is :exclusive)
}

// Returns the least span that conflicts with everything that either of these does.
pub fn hull(one: Span, other: Span) -> Span {
  claim every third: Span {
    if one.conflicts_with(third) or other.conflicts_with(third) { result.conflicts_with(third) }
  }

  claim encloses(result, one) and encloses(result, other)

  if one.range.is_empty() { return other }
  if other.range.is_empty() { return one }

  start = min(one.range.start, other.range.start)
  end = max(one.range.end, other.range.end)
  Span {
    range: Range { start, end },
    mode: if one.mode is :shared { other.mode } else { :exclusive },
  }
}

pub fn hull_of_all(spans: [Span]) -> Span {
  claim every span in spans { encloses(result, span) }

  var whole = no_bytes
  for span in spans { whole = hull(whole, span) }

  whole
}

pub fn exclusive_of(spans: [Span]) -> List<Span> { spans.filter(span => span.mode is :exclusive) }

// Returns the spans that start before `end`, and end after `start`.
pub fn overlapping(spans: [Span], start: Offset, end: Offset) -> [Span] {
  proved require is_ordered(spans)
  claim is_ordered(result)
  claim every span: Span {
    result.has(span) == (spans.has(span) and span.range.start < end and start < span.range.end)
  }

  rest = spans[spans.partition_point(span => span.range.end <= start)..]
  rest[..rest.partition_point(span => span.range.start < end)]
}

// Claims about bytes are written in these terms.

// Whether the spans are in order, none is empty, and no two overlap.
pub spec fn is_ordered(spans: [Span]) -> Bool {
  (every span in spans { span.range.start < span.range.end }) and every j in 0..spans.size {
    every i in 0..j { spans[i].range.end <= spans[j].range.start }
  }
}

pub spec fn is_in(range: Range, byte: Int) -> Bool { range.start <= byte < range.end }

// Whether `outer` has all of the bytes of `inner`, and has them exclusively if that does.
pub spec fn encloses(outer: Span, inner: Span) -> Bool {
  inner.range.is_empty()
    or (outer.range.start <= inner.range.start
      and inner.range.end <= outer.range.end
      and (outer.mode is :exclusive or inner.mode is :shared))
}

// Whether the span can't be held while someone else has this byte in this mode.
pub spec fn Span.conflicts_at(self, byte: Int, mode: Mode) -> Bool {
  is_in(@range, byte) and (@mode is :exclusive or mode is :exclusive)
}

// Whether one of the spans has this byte, in this mode.
pub spec fn has_byte(spans: [Span], byte: Int, mode: Mode) -> Bool {
  any span in spans { is_in(span.range, byte) and span.mode == mode }
}

// Whether one of the spans has this byte, in this mode or a stronger one.
pub spec fn has_at_least(spans: [Span], byte: Int, mode: Mode) -> Bool {
  has_byte(spans, byte, mode) or has_byte(spans, byte, :exclusive)
}

// Whether a span of one list conflicts with a span of the other.
pub spec fn in_conflict(one: [Span], other: [Span]) -> Bool {
  opaque

  claim if result { one.size > 0 and other.size > 0 }

  any own in one {
    any theirs in other { own.conflicts_with(theirs) }
  }
}

pub proof fn conflict_is_mutual(one: [Span], other: [Span]) {
  about in_conflict(one, other)
  claim in_conflict(one, other) == in_conflict(other, one)
}
