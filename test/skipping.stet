// Checks that taking what's free stays quick among many holders.

import rangelock { Lock, Locks, Span, reading, writing }
import ./timing { exit_code, is_quick, time_of }

const file_size = 1 << 30
const page_size = 4096
const page_count = 100_000
const header_size = 64

fn header(page: Int) -> Span { writing(page * page_size, page * page_size + header_size) }

fn lock_each(span_of: fn(Int) -> Span) -> List<Lock> {
  List.filled_by(page_count, n => rangelock.acquire([span_of(n)]))
}

// Returns the time to take what's free, list it and unlock it.
fn time_to_take(wanted: Span, expected: [Span]) -> Duration {
  time_of(() => if rangelock.acquire_free(wanted).held() != expected {
    panic("a lock has the wrong bytes")
  })
}

fn whole_file() -> Duration {
  with Locks = rangelock.new() {
    _others = lock_each(header)
    bodies = List.filled_by(page_count - 1, n => reading(header(n).range.end, (n + 1) * page_size))
    time_to_take(reading(0, file_size), bodies + [reading(409_595_968, 1_073_741_824)])
  }
}

fn page_by_page(is_one_holder: Bool) -> Duration {
  with Locks = rangelock.new() {
    _others: List<Lock> = if is_one_holder {
      [rangelock.acquire(List.filled_by(page_count, header))]
    } else {
      lock_each(header)
    }

    var total = 0s
    for start in 0..page_count * page_size by page_size {
      end = start + page_size
      total += time_to_take(writing(start, end), [writing(start + header_size, end)])
    }

    total
  }
}

// This range isn't wide, so its marks have to come off each byte that it skips.
fn every_other_byte() -> Duration {
  with Locks = rangelock.new() {
    _others = lock_each(n => writing(2 * n, 2 * n + 1))
    time_to_take(
      reading(0, 2 * page_count),
      List.filled_by(page_count, n => reading(2 * n + 1, 2 * n + 2)),
    )
  }
}

fn around_nested_readers() -> Duration {
  with Locks = rangelock.new() {
    _others = lock_each(n => reading(1 + n, 1 + page_count))
    time_to_take(writing(0, file_size), [writing(0, 1), writing(1 + page_count, file_size)])
  }
}

fn main() -> u8 {
  exit_code([
    is_quick("the whole file", () => whole_file()),
    is_quick("page by page", () => page_by_page(false)),
    is_quick("page by page, past one large lock", () => page_by_page(true)),
    is_quick("every other byte", () => every_other_byte()),
    is_quick("around nested readers", () => around_nested_readers()),
  ])
}
