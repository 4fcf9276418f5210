// An editor upgrades each of 100,000 page headers in turn, and then downgrades or releases it.
// Checks that this stays quick while a request waits for a byte at the far end.

import rangelock { Lock, Locks, Span, acquire, reading, writing }
import tasks
import ./timing { exit_code, is_quick, time_limit }
import ./waiters { with_waiters }

const page_size = 4096
const header_size = 64
const page_count = 100_000
const last_page = page_count * page_size

const whole_file = reading(0, last_page + page_size)
const last_header = writing(last_page, last_page + header_size)

fn headers() -> List<Span> {
  List.filled_by(page_count, n => reading(n * page_size, n * page_size + header_size))
    + [last_header]
}

// Returns how long it took. It gives up at the time limit, since a slow pass can take minutes.
fn make_pass(edit lock: Lock, releases: Bool, left: [Span]) -> Duration {
  began = Clock.monotonic()
  for start in 0..last_page by page_size {
    end = start + header_size
    lock.grow([writing(start, end)])
    if releases { lock.release(start, end) } else { lock.downgrade(start, end) }
    if Clock.monotonic() - began >= time_limit { return time_limit }
  }

  time = Clock.monotonic() - began
  if lock.held() != left { panic("the lock lists the wrong ranges") }
  time
}

// Makes the passes with a waiter, which has to get in at the editor's last call, and no sooner.
// Returns the time of the slower pass.
fn time_passes(is_waiter_listing: Bool) -> Duration {
  (held, wanted) = if is_waiter_listing {
    (List.filled(1, whole_file), headers())
  } else {
    (headers(), List.filled(1, whole_file))
  }

  with Locks = rangelock.new() {
    var lock = acquire(held), time = 0s
    (let_in_at, turns) = with_waiters([wanted], () => {
      time = make_pass(edit lock, false, held)
      if time < time_limit and not is_waiter_listing {
        time = max(time, make_pass(edit lock, true, [last_header]))
      }

      _ = tasks.sleep(10ms)  // Lets the waiter go on, if it was let in too soon.
      now = Clock.monotonic()
      if is_waiter_listing {
        replace(edit lock, acquire([])).unlock()
      } else {
        lock.downgrade(last_page, last_page + header_size)
      }

      now
    })

    if turns[0].start < let_in_at { panic("the waiter got in too soon") }
    time
  }
}

fn main() -> u8 {
  exit_code([
    is_quick("the waiter lists the headers", () => time_passes(true)),
    is_quick("the editor lists them", () => time_passes(false)),
  ])
}
