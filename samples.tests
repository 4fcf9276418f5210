// Inputs for generated tests. They come from a buffer of a few bytes, so that they often overlap.

import random { Rng }
import ./spans { Mode, Range, Span }

pub const buffer_size = 12

pub type Edge = Int where 0 <= it <= buffer_size
pub data SmallRange { one: Edge, other: Edge }
pub data SmallSpan { edges: SmallRange, mode: Mode }

pub fn SmallRange.range(self) -> Range {
  Range { start: min(@one, @other), end: max(@one, @other) }
}

pub fn SmallSpan.span(self) -> Span { Span { range: @edges.range(), mode: @mode } }

// Draws inputs for the long runs of a test that takes a seed. A range has up to five bytes more
// than `min_size`, unless the end of the buffer cuts it short.
pub data Sampler { min_size: Int, one_write_in: Int }

pub fn Sampler.range(self, edit rng: Rng) -> SmallRange {
  one = rng.below(buffer_size)
  SmallRange { one, other: min(one + @min_size + rng.below(6), buffer_size) }
}

pub fn Sampler.spans(self, edit rng: Rng) -> List<SmallSpan> {
  List.filled_by(1 + rng.below(3), _ => SmallSpan {
    edges: @range(edit rng),
    mode: if rng.below(@one_write_in) == 0 { :exclusive } else { :shared },
  })
}

// The plain way to say what's held: a mode, or none, for each byte of the buffer.
pub fn byte_modes(spans: [Span]) -> List<Mode?> {
  var modes = List<Mode?>.filled(buffer_size, none)
  for span in spans {
    for byte in span.range.start..span.range.end {
      if modes[byte] != :exclusive { modes[byte] = span.mode }
    }
  }

  modes
}

// Whether the spans are the shortest list that says what they do, in order.
pub fn is_tidy(spans: [Span]) -> Bool {
  for index in 1..spans.size {
    (before, after) = (spans[index - 1], spans[index])
    if before.range.end > after.range.start { return false }
    if before.range.end == after.range.start and before.mode == after.mode { return false }
  }

  spans.all(span => span.range.start < span.range.end)
}
