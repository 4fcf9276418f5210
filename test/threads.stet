// Real threads take random locks among thousands of others, and mark the bytes that they hold on a
// board that knows nothing of the package. A lost wake shows as a timeout.
//
// Each of the board's bytes stands for `unit` real ones. The units put the ranges in one stripe, in
// many, and past the size at which they're wide.

import cores
import random
import rangelock { Deadlock, Lock, Locks, Span, reading, writing }

const buffer_size = 256
const thread_count = 6
const rounds = 10_000

locked port Marks = Board { mark }

type Board { readers: [Int; buffer_size], writers: [Int; buffer_size] }

// `change` is 1 as a thread starts to use the bytes, and -1 as it stops.
fn Board.mark(edit self, spans: [Span], unit: Int, change: Int) {
  for span in spans {
    for byte in span.range.start / unit..span.range.end / unit {
      if span.mode is :exclusive { @writers[byte] += change } else { @readers[byte] += change }
      if @writers[byte] > 0 and @writers[byte] + @readers[byte] > 1 {
        panic("a byte has a writer and another holder")
      }
    }
  }
}

fn random_range(edit rng: random.Rng, unit: Int) -> (Int, Int) {
  start = rng.below(buffer_size)
  (start * unit, min(start + rng.below(64), buffer_size) * unit)
}

fn random_spans(edit rng: random.Rng, unit: Int) -> List<Span> {
  List.filled_by(1 + rng.below(3), _ => {
    (start, end) = random_range(edit rng, unit)
    if rng.below(2) == 0 { writing(start, end) } else { reading(start, end) }
  })
}

// The lock's bytes stay on the board while it grows. A deadlock that's missed shows as a timeout.
fn grow(edit lock: Lock, edit rng: random.Rng, unit: Int) {
  (held, wanted, choice) = (lock.held(), random_spans(edit rng, unit), rng.below(4))
  Marks.mark(held, unit, 1)
  if choice == 0 {
    _ = lock.try_grow(wanted)
  } else {
    lock.grow(wanted, if choice == 1 { 20us } else { 60s }) catch why {
      if choice > 1 and why is not Deadlock(_) { panic("a growth waited for a minute") }
      if lock.held() != held { panic("a growth that failed changed its lock") }
    }
  }

  Marks.mark(held, unit, -1)
}

fn take_turn(edit rng: random.Rng, unit: Int, may_grow: Bool, may_skip: Bool) {
  wanted = random_spans(edit rng, unit)
  is_patient = rng.below(8) > 0
  var lock = if may_skip and rng.below(3) == 0 {
    rangelock.acquire_free(wanted[0])
  } else {
    rangelock.acquire(wanted, if is_patient { 60s } else { 20us }) catch why {
      if is_patient { fail why }
      return
    }
  }

  for _ in 0..3 {
    if may_grow and rng.below(2) == 0 { grow(edit lock, edit rng, unit) }

    held = lock.held()
    Marks.mark(held, unit, 1)
    Marks.mark(held, unit, -1)
    (start, end) = random_range(edit rng, unit)
    match rng.below(4) {
      0 => lock.release(start, end)
      1 => lock.downgrade(start, end)
      2 => lock.shrink_to(start, end)
      else => lock = lock.split_off(start, end)
    }
  }
}

fn run(unit: Int, may_grow: Bool, may_skip: Bool = false) {
  board = Board { readers: [0; buffer_size], writers: [0; buffer_size] }
  with Marks = board, Locks = rangelock.new() {
    _bystanders =
      List.filled_by(5000, n => rangelock.acquire([writing((1000 + n) * unit, (1001 + n) * unit)]))
    cores.each(thread_count, thread => {
      var rng = random.new(thread)
      for _ in 0..rounds { take_turn(edit rng, unit, may_grow, may_skip) }
    })

    if rangelock.try_acquire([writing(0, buffer_size * unit)]) is none {
      panic("a lock was left behind")
    }
  }
}

fn main() {
  for unit in [1, 5000, 35_000] {
    for may_grow in [false, true] { run(unit, may_grow) }
    run(unit, true, may_skip: true)
  }
}
