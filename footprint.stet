// The bytes that one request holds or waits for.

import ./spans { Mode, Offset, Range, Span }

// The spans are in order, none is empty, and no two overlap. Two that touch have different modes.
pub type Footprint { pub readonly spans: List<Span> }

// Takes spans in any order. Where they overlap, a byte gets the strongest mode that was asked for.
pub fn Footprint.new(wanted: [Span]) -> Footprint {
  if wanted.is_sorted_by(span => span.range.start) { return Footprint { spans: flatten(wanted) } }

  Footprint { spans: flatten(wanted.sorted_by(span => span.range.start)) }
}

// Returns the part of this footprint that's inside `range`.
pub fn Footprint.within(self, range: Range) -> Footprint {
  var inside = List<Span>()
  (first, end) = @window(range)
  for span in @spans[first..end] {
    append(
      edit inside,
      max(span.range.start, range.start),
      min(span.range.end, range.end),
      span.mode,
    )
  }

  Footprint { spans: inside }
}

// Whether some byte is in both footprints, and exclusive in at least one.
pub fn Footprint.conflicts_with(self, other: Footprint) -> Bool {
  if @spans.size <= other.spans.size {
    @spans.any(span => other.conflicts_with_span(span))
  } else {
    other.spans.any(span => @conflicts_with_span(span))
  }
}

fn Footprint.conflicts_with_span(self, span: Span) -> Bool {
  (first, end) = @window(span.range)
  @spans[first..end].any(own => own.conflicts_with(span))
}

// The spans that a change took out of a footprint, and those that it put in their place.
pub data Replacement { removed: List<Span>, added: List<Span> }

// Takes the bytes of `range` out.
pub fn Footprint.release(edit self, range: Range) -> Replacement {
  (first, end) = @window(range)
  removed = copy @spans[first..end]
  var added = List<Span>()
  for span in removed {
    append(edit added, span.range.start, min(span.range.end, range.start), span.mode)
    append(edit added, max(span.range.start, range.end), span.range.end, span.mode)
  }

  @spans.replace_range(first, end, added)
  Replacement { removed, added }
}

// The positions of the spans that overlap `range` or touch it.
fn Footprint.window(self, range: Range) -> (Int, Int) {
  first = @spans.partition_point(span => span.range.end < range.start)
  (first, @spans.partition_point(span => span.range.start <= range.end))
}

// Sweeps over spans that are sorted by their starts. From one start to the next, the bytes are
// exclusive until the furthest write so far ends, and then shared until the furthest read does.
fn flatten(sorted: [Span]) -> List<Span> {
  var flat = List<Span>(), write_end: Offset = 0, read_end: Offset = 0
  for index, span in sorted {
    match span.mode {
      :exclusive => write_end = max(write_end, span.range.end)
      :shared => read_end = max(read_end, span.range.end)
    }

    start = span.range.start
    next_start = if index + 1 < sorted.size {
      sorted[index + 1].range.start
    } else {
      Int.max_value()
    }

    append(edit flat, start, min(write_end, next_start), :exclusive)
    append(edit flat, max(start, write_end), min(read_end, next_start), :shared)
  }

  flat
}

// Adds the bytes from `start` to `end`, if there are any, joining them to the last span if it can.
fn append(edit spans: List<Span>, start: Offset, end: Offset, mode: Mode) {
  if start >= end { return }

  if edit spans.last() is some(last) and last.range.end == start and last.mode == mode {
    last.range.end = end
  } else {
    spans.push(Span { range: Range { start, end }, mode })
  }
}
