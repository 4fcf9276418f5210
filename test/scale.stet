// Checks that a request isn't slowed much by ranges that aren't in its way. With 1,000 times as
// many of them, a search through them all would take about 1,000 times as long.

import random
import rangelock { Locks, reading, writing }
import ./timing { Trial, exit_code, report }

const few = 200
const many = 200_000
const max_slowdown = 25

// A single request finds the large trees out of the cache, which alone costs it about 10 times.
const max_cold_slowdown = 100

const page_size = 4096
const wide_size = 3 << 20

// The best of several tries, so that a busy machine doesn't fail the test.
fn best_time(count: Int) -> Duration {
  with Locks = rangelock.new() {
    // Small writes, and long reads that lie over each other, all before the writes.
    _writers =
      List.filled_by(count, n => rangelock.acquire([writing(count + 2 * n, count + 2 * n + 1)]))
    _readers = List.filled_by(count, n => rangelock.acquire([reading(n / 2, count)]))

    var rng = random.new(1), best = forever
    for _ in 0..30 {
      start = Clock.monotonic()
      for _ in 0..200 {
        taken = count + 2 * rng.below(count)
        var lock = rangelock.acquire([reading(0, count), writing(taken + 1, taken + 2)])
        lock.downgrade(taken + 1, taken + 2)
        lock.release(1, count - 1)
        if rangelock.try_acquire([writing(0, 3 * count)]) is not none {
          panic("a conflict was missed")
        }

        _reader = rangelock.acquire([reading(taken, taken + 1)], 0s) catch :timed_out { continue }
        panic("a reader got in beside a writer")
      }

      best = min(best, Clock.monotonic() - start)
    }

    best
  }
}

// Writes 3 MiB before some pages that are being read, and 3 MiB after them. Only a buffer's first
// such request is timed, since it could leave the later ones less to do.
fn best_time_around_pages(count: Int, is_one_request: Bool) -> Duration {
  var best = forever
  for _ in 0..5 {
    with Locks = rangelock.new() {
      page = page_start(count)
      (before, after) = (writing(0, wide_size), writing(page, page + wide_size))
      _pages = List.filled_by(count, n => rangelock.acquire([
        reading(page_start(n), page_start(n) + page_size),
      ]))

      start = Clock.monotonic()
      _first = rangelock.acquire(if is_one_request { [before, after] } else { [before] })
      _second = rangelock.acquire(if is_one_request { [] } else { [after] })
      best = min(best, Clock.monotonic() - start)
    }
  }

  best
}

fn page_start(page: Int) -> Int { wide_size + 2 * page * page_size }

fn stays_quick<E>(label: Str, limit: Int, time: fn(Int) -> Duration fails E) -> Bool {
  (small, large) = (time(few), time(many))
  report(label, Trial { time: large, limit: small * limit })
}

fn main() -> u8 {
  exit_code([
    stays_quick("between writers and readers", max_slowdown, count => best_time(count)),
    stays_quick(
      "around pages, in one request",
      max_cold_slowdown,
      count => best_time_around_pages(count, true),
    ),
    stays_quick(
      "around pages, in two",
      max_cold_slowdown,
      count => best_time_around_pages(count, false),
    ),
  ])
}
