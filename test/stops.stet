// A call takes several steps, and a CPU limit can stop its thread between any two. Stops real
// threads at whatever step they've reached, and checks that nobody is left blocked.

import cores
import random
import rangelock { Deadlock, Locks, Span, reading, writing }
import tasks

const buffer_size = 8 << 20
const stops_per_thread = 100

fn random_spans(edit rng: random.Rng) -> List<Span> {
  List.filled_by(1 + rng.below(4), _ => {
    start = rng.below(buffer_size)
    end = start + rng.below(if rng.below(1000) == 0 { buffer_size } else { 300_000 })
    if rng.below(2) == 0 { writing(start, end) } else { reading(start, end) }
  })
}

fn take_turn(edit rng: random.Rng, may_grow: Bool, may_skip: Bool) {
  wanted = random_spans(edit rng)
  var lock = if may_skip and rng.below(2) == 0 {
    rangelock.acquire_free(wanted[0])
  } else {
    rangelock.acquire(wanted, 60s)
  }

  if may_grow {
    lock.grow(random_spans(edit rng), 60s) catch Deadlock(_) {}
  }

  _part = lock.split_off(0, rng.below(buffer_size))
  lock.release(wanted[0].range.start, wanted[0].range.end)
}

fn main() {
  with Locks = rangelock.new() {
    cores.each(
      4,
      thread => for round in 0..3 * stops_per_thread {
        tasks.isolated(limits: tasks.Limits { cpu: :total(2ms) }, () => {
          var rng = random.stream(round, thread)
          loop {
            take_turn(edit rng, round >= stops_per_thread, round >= 2 * stops_per_thread)
          }
        }) catch tasks.StopReport(report) {
          if report.reason is not :cpu { panic("a call failed, other than by its limit") }
        }
      },
    )

    if rangelock.try_acquire([writing(0, Int.max_value())]) is none {
      panic("a lock was left behind")
    }
  }
}
