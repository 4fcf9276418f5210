import ./model { Model }
import ./samples { SmallRange, SmallSpan, buffer_size, byte_modes, is_tidy }
import ./spans { reading, writing }

test "a write inside a read cuts it in two" {
  footprint = Footprint([writing(4, 6), reading(0, 10)])
  expect footprint.spans() == [reading(0, 4), writing(4, 6), reading(6, 10)]
}

test "ranges that touch are joined, and empty ones are dropped" {
  expect Footprint([writing(5, 9), reading(20, 20), writing(0, 5)]).spans() == [writing(0, 9)]
  expect Footprint([]).spans().is_empty()
}

test "a range can end at the largest offset" {
  last = Int.max_value()
  footprint = Footprint([reading(0, last), writing(last - 1, last), writing(last, last)])
  expect footprint.spans() == [reading(0, last - 1), writing(last - 1, last)]
}

test "each byte gets the strongest mode that was asked for" (small: List<SmallSpan>) {
  wanted = small.map(SmallSpan.span)
  footprint = Footprint(wanted)
  expect byte_modes(footprint.spans()) == byte_modes(wanted)
  expect is_tidy(footprint.spans())
}

test "a release parts what's inside a range from the rest" (
  small: List<SmallSpan>,
  cut: SmallRange,
) {
  whole = Footprint(small.map(SmallSpan.span))
  range = cut.range()
  inside = whole.within(range)
  var outside = copy whole
  _ = outside.weaken(range, :release)
  expect is_tidy(inside.spans()) and is_tidy(outside.spans())
  for byte, mode in byte_modes(whole.spans()) {
    parts = (byte_modes(inside.spans())[byte], byte_modes(outside.spans())[byte])
    expect parts == if range.start <= byte < range.end { (mode, none) } else { (none, mode) }
  }
}

test "it covers a span just when adding that would change nothing" (
  small: List<SmallSpan>,
  added: SmallSpan,
) {
  wanted = small.map(SmallSpan.span)
  expect Footprint(wanted).covers(added.span())
    == (byte_modes(wanted + [added.span()]) == byte_modes(wanted))
}

test "a run of releases and downgrades leaves what it would byte by byte" (
  cuts: List<(SmallRange, Weakening)>,
) {
  bytes =
    List.filled_by(buffer_size, n => if n % 2 == 0 { writing(n, n + 1) } else { reading(n, n + 1) })
  var footprint = Footprint(bytes), model = Model {}
  model.add(bytes)
  for (cut, how) in cuts {
    _ = footprint.weaken(cut.range(), how)
    if how is :release { model.release(0, cut.range()) } else { model.downgrade(0, cut.range()) }
    expect byte_modes(footprint.spans()) == model.requests[0].bytes and is_tidy(footprint.spans())
  }
}

test "strengthening gives each byte its stronger mode, and reports the spans that it replaced" (
  small: List<SmallSpan>,
  gained: List<SmallSpan>,
) {
  (before, wanted) = (Footprint(small.map(SmallSpan.span)), gained.map(SmallSpan.span))
  var after = copy before
  change = after.strengthen(wanted)
  expect byte_modes(after.spans()) == byte_modes(before.spans() + wanted) and is_tidy(after.spans())
  expect before.spans().filter(span => not change.removed.has(span))
    == after.spans().filter(span => not change.added.has(span))
}

test "the gaps in a span are its bytes that the footprint doesn't have" (
  held: List<SmallSpan>,
  wanted: SmallSpan,
) {
  gaps = Footprint(held.map(SmallSpan.span)).gaps_in(wanted.span())
  (had, left) = (byte_modes(held.map(SmallSpan.span)), byte_modes(gaps.spans()))
  expect is_tidy(gaps.spans())
  for byte, mode in byte_modes([wanted.span()]) {
    expect left[byte] == if had[byte] is none { mode } else { none }
  }
}
