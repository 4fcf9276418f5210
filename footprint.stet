// The bytes that one request holds or waits for.

import ./span_list { SpanList }
import ./spans { Mode, Offset, Range, Span, has_at_least, has_byte, hull_of_all, is_in, is_ordered }

// The spans are in order, none is empty, and no two overlap. Two that touch have different modes.
internal type Footprint { list: SpanList }
  claim is_ordered(@list.items())

pub fn Footprint.spans(self) -> [Span] { @list.items() }

// It's 0 if there are no bytes.
pub fn Footprint.first_byte(self) -> Offset { @spans().first()?.range.start else 0 }

// Takes spans in any order. Where they overlap, a byte gets the strongest mode that was asked for.
pub fn Footprint.new(wanted: [Span]) -> Footprint {
  claim is_flattened(result.spans(), wanted)

  if wanted.is_sorted_by(span => span.range.start) {
    return Footprint { list: SpanList(flatten(wanted)) }
  }

  Footprint { list: SpanList(flatten(wanted.sorted_by(span => span.range.start))) }
}

// Returns the part of this footprint that's inside `range`.
pub fn Footprint.within(self, range: Range) -> Footprint {
  claim every byte: Int {
    every mode: Mode {
      has_byte(result.spans(), byte, mode)
        == (is_in(range, byte) and has_byte(@spans(), byte, mode))
    }
  }

  var inside = List<Span>()
  (first, past) = window(@spans(), range)
  for index in first..past {
    invariant every done in inside {
      index > 0 and done.range.end <= @spans()[index - 1].range.end
    }

    invariant every byte: Int {
      every mode: Mode {
        has_byte(inside, byte, mode)
          == (is_in(range, byte) and has_byte(@spans()[..index], byte, mode))
      }
    }

    span = @spans()[index]
    append(
      edit inside,
      max(span.range.start, range.start),
      min(span.range.end, range.end),
      span.mode,
    )
  }

  Footprint { list: SpanList(inside) }
}

// Returns the part of `span` whose bytes this footprint doesn't have, in either mode.
pub fn Footprint.gaps_in(self, span: Span) -> Footprint {
  claim every byte: Int, mode: Mode {
    has_byte(result.spans(), byte, mode)
      == (is_in(span.range, byte)
        and mode == span.mode
        and not has_at_least(@spans(), byte, :shared))
  }

  var gaps = List<Span>(), reached = span.range.start
  for index, own in @spans() {
    invariant reached
      == max(span.range.start, if index > 0 { @spans()[index - 1].range.end } else { 0 })
    invariant every byte: Int, mode: Mode {
      has_byte(gaps, byte, mode)
        == (byte < reached
          and is_in(span.range, byte)
          and mode == span.mode
          and not has_at_least(@spans(), byte, :shared))
    }

    append(edit gaps, reached, min(own.range.start, span.range.end), span.mode)
    reached = max(reached, own.range.end)
  }

  append(edit gaps, reached, span.range.end, span.mode)
  Footprint { list: SpanList(gaps) }
}

// Returns up to `reach` spans from each side of the byte.
pub fn Footprint.spans_around(self, byte: Offset, reach: Size) -> [Span] {
  claim every span in result { @spans().has(span) }

  middle = @spans().partition_point(span => span.range.end <= byte)
  @spans()[max(middle - reach, 0)..min(middle + reach, @spans().size)]
}

// Takes time for each shared span that a shared one lies over.
pub fn Footprint.has_conflict(self, span: Span) -> Bool {
  claim result == any own in @spans() { own.conflicts_with(span) }

  (first, past) = window(@spans(), span.range)
  @spans()[first..past].any(own => own.conflicts_with(span))
}

// Whether it has all of the span's bytes, and has them exclusively if the span does.
pub fn Footprint.covers(self, span: Span) -> Bool {
  claim every byte: Int {
    if result and is_in(span.range, byte) { has_at_least(@spans(), byte, span.mode) }
  }

  var reached = span.range.start
  (first, past) = window(@spans(), span.range)
  for own in @spans()[first..past] {
    invariant every byte: Int {
      if span.range.start <= byte < reached { has_at_least(@spans(), byte, span.mode) }
    }

    if own.range.start <= reached < own.range.end
        and (own.mode is :exclusive or span.mode is :shared) {
      reached = own.range.end
    }
  }

  reached >= span.range.end
}

// The spans that a change took out of a footprint, and those that it put in their place.
internal data Replacement { removed: List<Span>, added: List<Span> }

// What a holder gives up of some bytes: the bytes themselves, or just the right to write them.
internal type Weakening = release | downgrade

// Releases or downgrades the bytes of `range`.
pub fn Footprint.weaken(edit self, range: Range, how: Weakening) -> Replacement {
  claim every byte: Int {
    every mode: Mode {
      has_byte(@spans(), byte, mode) == is_left(old @spans(), range, how, byte, mode)
    }
  }

  // Whoever has a copy of the spans can bring it up to date from the result.
  claim every span: Span {
    result.removed.count_of(span) <= (old self).spans().count_of(span)
      and @spans().count_of(span)
        == (old self).spans().count_of(span)
          - result.removed.count_of(span)
          + result.added.count_of(span)
  }

  claim every byte: Int, mode: Mode {
    has_byte(result.added, byte, mode) == is_left(result.removed, range, how, byte, mode)
  }

  // Every span that had a byte in the range is among those removed.
  claim every byte: Int {
    every mode: Mode {
      if is_in(range, byte) {
        has_byte(result.removed, byte, mode) == has_byte(old @spans(), byte, mode)
      }
    }
  }

  (first, past) = window(@spans(), range)
  removed = copy @spans()[first..past]
  var added = List<Span>()
  for index, span in removed {
    invariant every done in added {
      index > 0
        and removed[0].range.start <= done.range.start
        and done.range.end <= removed[index - 1].range.end
    }

    invariant every byte: Int {
      every mode: Mode {
        has_byte(added, byte, mode) == is_left(removed[..index], range, how, byte, mode)
      }
    }

    Range { start, end } = span.range
    append(edit added, start, min(end, range.start), span.mode)
    if how is :downgrade {
      append(edit added, max(start, range.start), min(end, range.end), :shared)
    }

    append(edit added, max(start, range.end), end, span.mode)
  }

  @list.replace_range(first, past, added)
  Replacement { removed, added }
}

// Gives each byte the stronger of its own mode and those that are wanted. It replaces every span
// from the first wanted byte to the last.
pub fn Footprint.strengthen(edit self, wanted: [Span]) -> Replacement {
  claim is_joined(@spans(), old @spans(), wanted)
  claim is_joined(result.added, result.removed, wanted)

  // Whoever has a copy of the spans can bring it up to date from the result.
  claim every span: Span {
    result.removed.count_of(span) <= (old self).spans().count_of(span)
      and @spans().count_of(span)
        == (old self).spans().count_of(span)
          - result.removed.count_of(span)
          + result.added.count_of(span)
  }

  (first, past) = window(@spans(), hull_of_all(wanted).range)
  removed = copy @spans()[first..past]
  added = join(removed, wanted)
  prove every span in @spans()[..first] {
    every each in added { span.range.end <= each.range.start }
  } by {
    prove has_at_least(added, each.range.start, :shared)
  }

  prove every span in @spans()[past..] {
    every each in added { each.range.end <= span.range.start }
  } by {
    prove has_at_least(added, each.range.end - 1, :shared)
  }

  @list.replace_range(first, past, added)
  Replacement { removed, added }
}

fn join(one: [Span], other: [Span]) -> List<Span> {
  claim is_ordered(result) and is_joined(result, one, other)

  Footprint(one + other).spans()
}

// The positions of the spans that overlap `range` or touch it. One that touches may be joined to a
// span that's downgraded or gained.
fn window(spans: [Span], range: Range) -> (Int, Int) {
  proved require is_ordered(spans)
  claim 0 <= result.0 <= result.1 <= spans.size
  claim every index, span in spans {
    (index < result.0) == (span.range.end < range.start)
      and (index < result.1) == (span.range.start <= range.end)
  }

  // A holder often works through its spans from the front, one at a time, which needs no search.
  if spans.size >= 2
      and spans[0].range.start <= range.end < spans[1].range.start
      and range.start <= spans[0].range.end {
    return (0, 1)
  }

  first = spans.partition_point(span => span.range.end < range.start)
  (first, spans.partition_point(span => span.range.start <= range.end))
}

// Sweeps over spans that are sorted by their starts. From one start to the next, the bytes are
// exclusive until the furthest write so far ends, and then shared until the furthest read does.
fn flatten(sorted: [Span]) -> List<Span> {
  proved require every j in 0..sorted.size {
    every i in 0..j { sorted[i].range.start <= sorted[j].range.start }
  }

  claim is_ordered(result) and is_flattened(result, sorted)

  var flat = List<Span>(), write_end: Offset = 0, read_end: Offset = 0
  flat.reserve_exact(sorted.size)
  for index, span in sorted {
    invariant every done in flat { done.range.end <= start_at(sorted, index) }
    invariant every byte: Int {
      if byte < start_at(sorted, index) {
        is_flattened_at(flat, sorted[..index], byte)
      } else {
        has_byte(sorted[..index], byte, :exclusive) == (byte < write_end)
          and has_byte(sorted[..index], byte, :shared) == (byte < read_end)
      }
    }

    match span.mode {
      :exclusive => write_end = max(write_end, span.range.end)
      :shared => read_end = max(read_end, span.range.end)
    }

    start = span.range.start
    next_start = if index + 1 < sorted.size {
      sorted[index + 1].range.start
    } else {
      Int.max_value()
    }

    append(edit flat, start, min(write_end, next_start), :exclusive)
    append(edit flat, max(start, write_end), min(read_end, next_start), :shared)
  }

  flat
}

// Adds the bytes from `start` to `end`, if there are any, joining them to the last span if it can.
fn append(edit spans: List<Span>, start: Offset, end: Offset, mode: Mode) {
  proved require is_ordered(spans)
  proved require start >= end or every span in spans { span.range.end <= start }
  claim is_ordered(spans)
  claim every span in spans {
    (start < end and span.range.end <= end) or (start >= end and (old spans).has(span))
  }

  claim every span in spans {
    (start < end and span.range.start == start)
      or any before in old spans { before.range.start == span.range.start }
  }

  claim every byte: Int {
    every each: Mode {
      has_byte(spans, byte, each)
        == (has_byte(old spans, byte, each) or (start <= byte < end and each == mode))
    }
  }

  if start >= end { return }

  if edit spans.last() is some(last) and last.range.end == start and last.mode == mode {
    last.range.end = end
  } else {
    spans.push(Span { range: Range { start, end }, mode })
  }
}

// The claims above are written in these terms.

spec fn is_flattened(flat: [Span], wanted: [Span]) -> Bool {
  every byte: Int { is_flattened_at(flat, wanted, byte) }
}

spec fn is_flattened_at(flat: [Span], wanted: [Span], byte: Int) -> Bool {
  has_byte(flat, byte, :exclusive) == has_byte(wanted, byte, :exclusive)
    and has_byte(flat, byte, :shared)
      == (has_byte(wanted, byte, :shared) and not has_byte(wanted, byte, :exclusive))
}

// Whether each byte has the stronger of its modes in the two lists.
pub spec fn is_joined(joined: [Span], one: [Span], other: [Span]) -> Bool {
  every byte: Int, mode: Mode {
    has_at_least(joined, byte, mode)
      == (has_at_least(one, byte, mode) or has_at_least(other, byte, mode))
  }
}

// Whether a byte should be held in a mode, once `range` has been released or downgraded.
pub spec fn is_left(before: [Span], range: Range, how: Weakening, byte: Int, mode: Mode) -> Bool {
  if not is_in(range, byte) { return has_byte(before, byte, mode) }

  how is :downgrade
    and mode is :shared
    and (has_byte(before, byte, :shared) or has_byte(before, byte, :exclusive))
}

spec fn start_at(sorted: [Span], index: Int) -> Int {
  if 0 <= index < sorted.size { sorted[index].range.start } else { Int.max_value() }
}
