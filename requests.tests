import random
import ./model { clash }
import ./samples { Edge, SmallSpan, byte_modes }

test "requests conflict just when a byte does" (
  one: List<SmallSpan>,
  other: List<SmallSpan>,
  near: Edge,
) {
  (a, b) = (one.map(SmallSpan.span), other.map(SmallSpan.span))
  var all = Requests()
  (first, second) = (all.add(Footprint(a), 1).slot, all.add(Footprint(b), 2).slot)
  expect all.conflict(first, second, near) == clash(byte_modes(a), byte_modes(b))
}

const file_size = 900

fn random_range(edit rng: random.Rng) -> Range {
  start = rng.below(file_size)
  Range { start, end: start + 1 + rng.below(if rng.below(10) == 0 { 300 } else { 3 }) }
}

// The request has every third byte, so that it conflicts with another only after an edit.
fn random_footprint(edit rng: random.Rng, slot: Owner) -> Footprint {
  writes_in_ten = [0, 1, 10][rng.below(3)]
  Footprint(List.filled_by([1, max_short_size, 100][rng.below(3)], _ => {
    start = 3 * rng.below(file_size / 3) + slot
    Span {
      range: Range { start, end: start + 1 },
      mode: if rng.below(10) < writes_in_ten { :exclusive } else { :shared },
    }
  }))
}

test "long requests conflict just when two of their spans do, whatever came before" (seed: u32) {
  var rng = random.new(seed), all = Requests(), hints = Hints()
  for slot in 0..3 { _ = all.add(random_footprint(edit rng, slot), 0) }

  for _ in 0..40 {
    (slot, range) = (rng.below(3), random_range(edit rng))
    match rng.below(8) {
      0 => {
        _ = all.remove(slot)
        _ = all.add(random_footprint(edit rng, slot), 0)
      }
      1..=3 => all.strengthen(slot, [Span { range, mode: Mode.all[rng.below(2)] }])
      else => _ = all.weaken(slot, range, Weakening.all[rng.below(2)])
    }

    other = (slot + 1 + rng.below(2)) % 3
    (own, theirs) = (all.at(slot).footprint.spans(), all.at(other).footprint.spans())
    expected = own.any(span => theirs.any(each => each.conflicts_with(span)))
    expect all.conflict(slot, other, range.start) == expected
    expect all.still_conflict(slot, other, range.start, edit hints) == expected
  }
}
