// A holder gives up its pages one at a time. Checks that this isn't slowed much by a waiter, as it
// would be if each step went through the ranges of either of them.

import rangelock { Locks, Span, reading, writing }
import tasks

const page_size = 4096
const page_count = 20_000
const max_slowdown = 10

// There's a gap after each page, so that they stay separate ranges.
fn page_start(page: Int) -> Int { 2 * page * page_size }

fn pages(span_of: fn(Int, Int) -> Span) -> List<Span> {
  List.filled_by(page_count, page => span_of(page_start(page), page_start(page) + page_size))
}

fn time_of(waited_for: [Span]) -> Duration {
  with Locks = rangelock.new() {
    var lock = rangelock.acquire(pages(writing))
    (time, _) = tasks.all(
      () => {
        _ = tasks.sleep(1ms)  // Lets the waiter join the line.
        start = Clock.monotonic()
        for page in 0..page_count {
          lock.downgrade(page_start(page), page_start(page) + page_size)
        }

        Clock.monotonic() - start
      },
      () => rangelock.acquire(waited_for).unlock(),
    )

    time
  }
}

// It has several tries, so that a busy machine doesn't fail the test.
fn keeps_up<E>(label: Str, usual: Duration, time_it: fn() -> Duration fails E) -> Bool {
  var time = forever
  for _ in 0..5 {
    time = min(time, time_it())
    if time <= usual * max_slowdown or time > 1s + usual * max_slowdown { break }
  }

  Console.print("{label}: {time}, against {usual}")
  time <= usual * max_slowdown
}

fn main() -> u8 {
  if keeps_up("with a reader of the same pages", time_of([]), () => time_of(pages(reading))) {
    0
  } else {
    1
  }
}
