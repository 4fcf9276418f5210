// The bytes that one request holds or waits for.

import ./spans { Mode, Offset, Range, Span }

// The spans are in order, none is empty, and no two overlap. Two that touch have different modes.
pub type Footprint { pub readonly spans: List<Span> }

// Takes spans in any order. Where they overlap, a byte gets the strongest mode that was asked for.
pub fn Footprint.new(wanted: [Span]) -> Footprint {
  if wanted.is_sorted_by(span => span.range.start) { return Footprint { spans: flatten(wanted) } }

  Footprint { spans: flatten(wanted.sorted_by(span => span.range.start)) }
}

// Returns the part of this footprint that's inside `range`.
pub fn Footprint.within(self, range: Range) -> Footprint {
  var inside = List<Span>()
  (first, past) = @window(range)
  for span in @spans[first..past] {
    append(
      edit inside,
      max(span.range.start, range.start),
      min(span.range.end, range.end),
      span.mode,
    )
  }

  Footprint { spans: inside }
}

// Whether some byte is in both footprints, and exclusive in at least one.
pub fn Footprint.conflicts_with(self, other: Footprint) -> Bool {
  if @spans.size <= other.spans.size {
    @spans.any(span => other.conflicts_with_span(span))
  } else {
    other.spans.any(span => @conflicts_with_span(span))
  }
}

fn Footprint.conflicts_with_span(self, span: Span) -> Bool {
  (first, past) = @window(span.range)
  @spans[first..past].any(own => own.conflicts_with(span))
}

// The spans that a change took out of a footprint, and those that it put in their place.
pub data Replacement { removed: List<Span>, added: List<Span> }

// What a holder gives up of some bytes: the bytes themselves, or just the right to write them.
pub type Weakening = release | downgrade

// Releases or downgrades the bytes of `range`.
pub fn Footprint.weaken(edit self, range: Range, how: Weakening) -> Replacement {
  (first, past) = @window(range)
  removed = copy @spans[first..past]
  var added = List<Span>()
  for span in removed {
    Range { start, end } = span.range
    append(edit added, start, min(end, range.start), span.mode)
    if how is :downgrade {
      append(edit added, max(start, range.start), min(end, range.end), :shared)
    }

    append(edit added, max(start, range.end), end, span.mode)
  }

  @spans.replace_range(first, past, added)
  Replacement { removed, added }
}

// The positions of the spans that overlap `range` or touch it. One that touches may be joined to a
// span that's downgraded.
fn Footprint.window(self, range: Range) -> (Int, Int) {
  first = @spans.partition_point(span => span.range.end < range.start)
  (first, @spans.partition_point(span => span.range.start <= range.end))
}

// Sweeps over spans that are sorted by their starts. From one start to the next, the bytes are
// exclusive until the furthest write so far ends, and then shared until the furthest read does.
fn flatten(sorted: [Span]) -> List<Span> {
  var flat = List<Span>(), write_end: Offset = 0, read_end: Offset = 0
  for index, span in sorted {
    match span.mode {
      :exclusive => write_end = max(write_end, span.range.end)
      :shared => read_end = max(read_end, span.range.end)
    }

    start = span.range.start
    next_start = if index + 1 < sorted.size {
      sorted[index + 1].range.start
    } else {
      Int.max_value()
    }

    append(edit flat, start, min(write_end, next_start), :exclusive)
    append(edit flat, max(start, write_end), min(read_end, next_start), :shared)
  }

  flat
}

// Adds the bytes from `start` to `end`, if there are any, joining them to the last span if it can.
fn append(edit spans: List<Span>, start: Offset, end: Offset, mode: Mode) {
  if start >= end { return }

  if edit spans.last() is some(last) and last.range.end == start and last.mode == mode {
    last.range.end = end
  } else {
    spans.push(Span { range: Range { start, end }, mode })
  }
}
