import ./samples { SmallSpan, byte_modes }
import ./spans { reading, writing }

test "it covers a span just when adding that would change nothing" (
  small: List<SmallSpan>,
  asked: SmallSpan,
) {
  added = small.map(SmallSpan.span).filter(span => not span.range.is_empty())
  var coverage = Coverage()
  for span in added { coverage.add(span) }
  expect coverage.covers(asked.span()) == (byte_modes(added + [asked.span()]) == byte_modes(added))
}

test "a range can end at the largest offset" {
  var coverage = Coverage()
  coverage.add(reading(0, 10))
  coverage.add(writing(10, Int.max_value()))
  expect coverage.covers(reading(0, Int.max_value())) and not coverage.covers(writing(9, 11))
}
