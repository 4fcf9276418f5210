// Times the package among many ranges, and with threads that compete.

import cores
import random
import rangelock { Lock, Locks, reading, writing }
import tasks

const rounds = 500_000

fn report(label: Str, count: Int, start: MonotonicTime) {
  Console.print("{label.pad_end(60)}{(Clock.monotonic() - start).micros() * 1000 / count} ns")
}

// Holds `count` ranges of 64 bytes, with a gap of 64 after each.
fn hold_many(count: Int) -> List<Lock> {
  List.filled_by(count, n => rangelock.acquire([writing(n * 128, n * 128 + 64)]))
}

fn among_holders(count: Int) {
  with Locks = rangelock.new() {
    _held = hold_many(count)
    var rng = random.new(1)
    start = Clock.monotonic()
    for _ in 0..rounds {
      gap = rng.below(count) * 128 + 64
      rangelock.acquire([writing(gap, gap + 64)]).unlock()
    }

    report("acquire and unlock, among {count.with_commas()} holders", rounds, start)
  }
}

fn among_readers(count: Int) {
  with Locks = rangelock.new() {
    _held = List.filled_by(count, _ => rangelock.acquire([reading(0, 4096)]))
    start = Clock.monotonic()
    for _ in 0..rounds { rangelock.acquire([reading(0, 4096)]).unlock() }
    report("the same, sharing bytes with {count.with_commas()} readers", rounds, start)
  }
}

fn piece_by_piece(count: Int) {
  with Locks = rangelock.new() {
    var lock = rangelock.acquire([writing(0, count * 128)])
    var start = Clock.monotonic()
    for n in 0..count { lock.release(n * 128 + 64, n * 128 + 128) }
    report("release, cutting one lock into {count.with_commas()} pieces", count, start)

    start = Clock.monotonic()
    for n in 0..count { lock.release(n * 128, n * 128 + 64) }
    report("release, of each of those pieces", count, start)
  }
}

fn one_line(count: Int) {
  with Locks = rangelock.new() {
    start = Clock.monotonic()
    tasks.each_index(count, n => {
      _lock = rangelock.acquire([writing(0, 64)])
      if n == 0 { _ = tasks.sleep(1ms) }
    })

    report("a turn, in a line of {count.with_commas()} writers for the same bytes", count, start)
  }
}

fn on_threads(threads: Int, places: Int) {
  with Locks = rangelock.new() {
    _held = hold_many(10_000)
    start = Clock.monotonic()
    cores.each(threads, thread => {
      var rng = random.new(thread)
      for _ in 0..rounds / threads {
        gap = rng.below(places) * 128 + 64
        rangelock.acquire([writing(gap, gap + 64)]).unlock()
      }
    })

    report(
      "acquire and unlock, by {threads} threads at {places.with_noun("place", "places")}",
      rounds,
      start,
    )
  }
}

// Ranges of 256 MiB among small ones, with `between` small requests after each.
fn wide_ranges(between: Int) {
  with Locks = rangelock.new() {
    _held = List.filled_by(10_000, n => rangelock.acquire([reading(n << 16, (n << 16) + 64)]))
    var rng = random.new(1)
    start = Clock.monotonic()
    for round in 0..rounds {
      at = (rng.below(10_000) << 16) + 64
      is_wide = round % (between + 1) == 0
      rangelock.acquire([if is_wide { reading(at, at + (1 << 28)) } else { writing(at, at + 64) }])
        .unlock()
    }

    report(
      "acquire and unlock, of 256 MiB one time in {(between + 1).with_commas()}",
      rounds,
      start,
    )
  }
}

fn new_buffers(count: Int) {
  start = Clock.monotonic()
  for _ in 0..count {
    with Locks = rangelock.new() { rangelock.acquire([writing(0, 64)]).unlock() }
  }

  report("a new buffer, with one lock", count, start)
}

fn main() {
  for count in [1, 10_000, 1_000_000] { among_holders(count) }
  among_readers(100_000)
  for count in [10_000, 100_000] { piece_by_piece(count) }
  for count in [100, 10_000] { one_line(count) }
  for places in [10_000, 1] { on_threads(4, places) }
  for between in [0, 9, 999] { wide_ranges(between) }
  new_buffers(10_000)
}
