// 10,000 readers share an index, and a writer asks for half of each of its 8,192 entries. Checks
// that the writer times out quickly, and in little memory.

import rangelock { Locks, Span, acquire, reading, writing }
import tasks
import ./timing { Trial, report, time_limit, time_of }

const index = reading(0, 131_072)

fn times_out(wanted: [Span], is_growth: Bool) -> Bool {
  if is_growth {
    var lock = acquire([index])
    lock.grow(wanted, 1ms) catch tasks.CancelReason.timed_out { return lock.held() == [index] }
  } else {
    _lock = acquire(wanted, 1ms) catch :timed_out { return true }
  }

  false
}

fn main() {
  wanted = List.filled_by(8192, n => writing(16 * n, 16 * n + 8))
  for is_growth in [false, true] {
    with Locks = rangelock.new() {
      var readers = List.filled_by(10_000, _ => acquire([index]))
      limits = tasks.Limits { memory: 64 << 20 }
      time = time_of(
        () => if not tasks.isolated(limits: limits, () => times_out(wanted, is_growth)) {
          panic("the writer didn't just time out")
        }
      )

      if not report("timing out", Trial { time, limit: time_limit }) {
        panic("the writer was slow")
      }

      readers.clear()
      if acquire(wanted, 0s).held() != wanted { panic("the writer doesn't list its ranges") }
    }
  }
}
