// Checks that growths stay quick among holders and waiters that have nothing to do with them, and
// that passing a line or a chain of waiters doesn't take time for each pair of them.

import rangelock { Lock, Locks, Span, reading, writing }
import ./timing { exit_code, is_quick, time_of }
import ./waiters { with_waiters }

const page_size = 4096
const page_count = 100_000
const holder_count = 200_000
const waiter_count = 1000
const crowd_size = 10_000

// There's a gap after each page, so that they stay separate ranges. The others' ranges are there.
fn page(n: Int) -> Span { writing(2 * n * page_size, (2 * n + 1) * page_size) }

fn small_range(n: Int) -> Span {
  start = page(n / 2).range.end + 100 * (1 + n % 2)
  writing(start, start + 10)
}

// Times `work` on the lock while there's a waiter for each of the requests, for it or the others.
fn time_with_waiters<E>(
  take lock: Lock,
  take others: List<Lock>,
  requests: [List<Span>],
  work: fn(edit Lock) -> () fails E,
) -> Duration {
  with_waiters(requests, () => {
    time = time_of(() => work(edit lock))
    lock.release(0, Int.max_value())
    others.clear()
    time
  }).0
}

// A `saver` waits for all of the bytes, so each growth has to pass it.
fn page_by_page(is_backward: Bool, has_saver: Bool) -> Duration {
  with Locks = rangelock.new() {
    lock = rangelock.acquire([page(if is_backward { page_count - 1 } else { 0 })])
    others = List.filled_by(holder_count, n => rangelock.acquire([small_range(n)]))
    var requests: List<List<Span>> =
      List.filled_by(waiter_count, n => [small_range(n * holder_count / waiter_count)])
    if has_saver { requests.push([reading(0, Int.max_value())]) }

    time_with_waiters(lock, others, requests, grower => {
      for n in 0..page_count {
        grower.grow([page(if is_backward { page_count - 1 - n } else { n })])
      }

      if grower.held().size != page_count { panic("the lock doesn't list its pages") }
    })
  }
}

// A large lock holds up a crowd, and each growth meets a waiter that it doesn't hold up.
fn past_new_rivals() -> Duration {
  with Locks = rangelock.new() {
    lock = rangelock.acquire(List.filled_by(page_count, page))
    others = List.filled_by(waiter_count, n => rangelock.acquire([small_range(2 * n)]))
    crowd: List<List<Span>> = List.filled_by(crowd_size, n => [page(n)])
    rivals: List<List<Span>> =
      List.filled_by(waiter_count, n => [small_range(2 * n), small_range(2 * n + 1)])
    time_with_waiters(
      lock,
      others,
      crowd + rivals,
      grower => for n in 0..waiter_count {
        if grower.try_grow([small_range(2 * n + 1)]) { panic("a growth passed a waiter") }
      },
    )
  }
}

// The lock holds up the first request, and through it all of the others.
fn past_a_crowd(span_of: fn(Int) -> Span) -> Duration {
  with Locks = rangelock.new() {
    lock = rangelock.acquire([writing(0, 1)])
    requests: List<List<Span>> =
      List.filled_by(crowd_size, n => [if n == 0 { writing(0, 3) } else { span_of(n) }])
    time_with_waiters(lock, [], requests, grower => grower.grow([writing(2, 2 * crowd_size)], 0s))
  }
}

fn between_its_own_pages() -> Duration {
  with Locks = rangelock.new() {
    var lock = rangelock.acquire(List.filled_by(page_count, page))
    wanted = List.filled_by(holder_count, small_range)
    time_of(() => lock.grow(wanted))
  }
}

fn main() -> u8 {
  exit_code([
    is_quick("from the lowest page", () => page_by_page(false, false)),
    is_quick("from the highest page", () => page_by_page(true, false)),
    is_quick("past a saver", () => page_by_page(false, true)),
    is_quick("up to new rivals", () => past_new_rivals()),
    is_quick("past readers", () => past_a_crowd(_ => reading(2, 3))),
    is_quick("past a line of writers", () => past_a_crowd(_ => writing(2, 3))),
    is_quick("past a long chain", () => past_a_crowd(n => writing(n + 1, n + 3))),
    is_quick("between its own pages", () => between_its_own_pages()),
  ])
}
