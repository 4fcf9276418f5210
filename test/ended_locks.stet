// Checks that a wide lock doesn't go on slowing the edits under it once it has ended, however many
// other wide locks are held.

import cores
import rangelock { Locks, acquire, reading, try_acquire, writing }
import ./timing { Trial, exit_code, passes, time_of }

const far = 1 << 40
const max_slowdown = 3

fn time_edits() -> Duration {
  time_of(() => cores.each(4, thread => {
    start = far + (thread << 20)
    for _ in 0..1_000_000 { acquire([writing(start, start + 64)]).unlock() }
  }))
}

fn edit_under_ended_lock(reader_count: Int) -> Trial {
  with Locks = rangelock.new() {
    _readers = List.filled_by(reader_count, _ => acquire([reading(0, 4 << 20)]))
    before = time_edits()
    acquire([writing(far, far + (1 << 30))]).unlock()
    after = time_edits()
    if try_acquire([writing(100, 101)]) is not none { panic("a writer got in beside readers") }

    Trial { time: after, limit: before * max_slowdown }
  }
}

fn main() -> u8 {
  exit_code([9, 1000].map(n => passes("with {n} readers", () => edit_under_ended_lock(n))))
}
