// Checks that a request isn't slowed much by ranges that aren't in its way. With 1,000 times as
// many of them, a search through them all would take about 1,000 times as long.

import random
import rangelock { Locks, reading, writing }

const few = 200
const many = 200_000
const max_slowdown = 25

// The best of several tries, so that a busy machine doesn't fail the test.
fn best_time(count: Int) -> Duration {
  with Locks = rangelock.new() {
    // Small writes, and long reads that lie over each other, all before the writes.
    _writers =
      List.filled_by(count, n => rangelock.acquire([writing(count + 2 * n, count + 2 * n + 1)]))
    _readers = List.filled_by(count, n => rangelock.acquire([reading(n / 2, count)]))

    var rng = random.new(1), best = forever
    for _ in 0..30 {
      start = Clock.monotonic()
      for _ in 0..200 {
        taken = count + 2 * rng.below(count)
        var lock = rangelock.acquire([reading(0, count), writing(taken + 1, taken + 2)])
        lock.downgrade(taken + 1, taken + 2)
        lock.release(1, count - 1)
        if rangelock.try_acquire([writing(0, 3 * count)]) is not none {
          panic("a conflict was missed")
        }

        _reader = rangelock.acquire([reading(taken, taken + 1)], 0s) catch :timed_out { continue }
        panic("a reader got in beside a writer")
      }

      best = min(best, Clock.monotonic() - start)
    }

    best
  }
}

fn main() -> u8 {
  (small, large) = (best_time(few), best_time(many))
  Console.print("{small} among {few} writers and as many readers, and {large} among {many}")
  if large <= small * max_slowdown { 0 } else { 1 }
}
