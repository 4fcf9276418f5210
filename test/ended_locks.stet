// Checks that a wide lock doesn't go on slowing the edits under it once it has ended, however many
// other wide locks are held.

import cores
import rangelock { Locks, acquire, reading, try_acquire, writing }

const far = 1 << 40
const max_slowdown = 3

fn time_edits() -> Duration {
  began = Clock.monotonic()
  cores.each(4, thread => {
    start = far + (thread << 20)
    for _ in 0..1_000_000 { acquire([writing(start, start + 64)]).unlock() }
  })

  Clock.monotonic() - began
}

// A job that's slow gets more tries, so that a busy machine doesn't fail the test.
fn keeps_up(reader_count: Int) -> Bool {
  for _ in 0..5 {
    with Locks = rangelock.new() {
      _readers = List.filled_by(reader_count, _ => acquire([reading(0, 4 << 20)]))
      before = time_edits()
      acquire([writing(far, far + (1 << 30))]).unlock()
      after = time_edits()
      if try_acquire([writing(100, 101)]) is not none { panic("a writer got in beside readers") }

      Console.print("with {reader_count} readers: {before} before, and {after} after")
      if after <= before * max_slowdown { return true }
    }
  }

  false
}

fn main() -> u8 {
  if keeps_up(9) and keeps_up(1000) { 0 } else { 1 }
}
