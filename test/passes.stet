// An editor upgrades each of 100,000 page headers in turn, and then downgrades or releases it.
// Checks that this stays quick while a request waits for a byte at the far end.

import rangelock { Lock, Locks, Span, acquire, reading, writing }
import tasks

const time_limit = 2s
const page_size = 4096
const header_size = 64
const page_count = 100_000
const last_page = page_count * page_size

const whole_file = reading(0, last_page + page_size)
const last_header = writing(last_page, last_page + header_size)

fn headers() -> List<Span> {
  List.filled_by(page_count, n => reading(n * page_size, n * page_size + header_size))
    + [last_header]
}

// Returns whether it was quick.
fn make_pass(edit lock: Lock, releases: Bool, left: [Span]) -> Bool {
  began = Clock.monotonic()
  for start in 0..last_page by page_size {
    end = start + header_size
    lock.grow([writing(start, end)])
    if releases { lock.release(start, end) } else { lock.downgrade(start, end) }
    if Clock.monotonic() - began >= time_limit { return false }
  }

  Console.print("a pass took {Clock.monotonic() - began}")
  if lock.held() != left { panic("the lock lists the wrong ranges") }
  true
}

// Makes the passes with a waiter, which has to get in at the editor's last call, and no sooner.
fn is_quick(is_waiter_listing: Bool) -> Bool {
  (held, wanted) = if is_waiter_listing {
    (List.filled(1, whole_file), headers())
  } else {
    (headers(), List.filled(1, whole_file))
  }

  with Locks = rangelock.new() {
    var lock = acquire(held), was_quick = false
    (let_in_at, got_in_at) = tasks.all(
      () => {
        _ = tasks.sleep(1ms)  // Lets the waiter join the line.
        was_quick = make_pass(edit lock, false, held)
          and (is_waiter_listing or make_pass(edit lock, true, [last_header]))

        _ = tasks.sleep(10ms)  // Lets the waiter go on, if it was let in too soon.
        now = Clock.monotonic()
        if is_waiter_listing {
          replace(edit lock, acquire([])).unlock()
        } else {
          lock.downgrade(last_page, last_page + header_size)
        }

        now
      },
      () => {
        _lock = acquire(wanted, 60s)
        Clock.monotonic()
      },
    )

    if got_in_at < let_in_at { panic("the waiter got in too soon") }
    was_quick
  }
}

// A job that's slow gets more tries, so that a busy machine doesn't fail the test.
fn main() {
  for is_waiter_listing in [true, false] {
    if not [1, 2, 3].any(_ => is_quick(is_waiter_listing)) { panic("the pass was slow") }
  }
}
