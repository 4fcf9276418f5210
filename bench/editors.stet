// Times threads that edit a 1 GiB file among 50,000 readers, while a saver comes and goes.
//
//     editors THREADS [ROUNDS [WORK]]
//
// WORK is how many steps of arithmetic, of about a nanosecond each, stand in for each edit.

import cores
import random { Rng }
import rangelock { Lock, Locks, Span, reading, writing }
import tasks

const page_size = 4096
const page_count = (1 << 30) / page_size
const min_size = 64
const max_size = 16 * 1024
const requests_per_round = 4_000_000
const saves_per_round = 4
const pages_per_save = 20_000

// The file starts with the busy pages. Sections follow, and each has one page for a reader who
// stays, and then four for the editors.
const busy_size = 64 * page_size
const section_count = 50_000
const section_size = page_size + max_size

fn section_start(section: Int) -> Int { busy_size + section * section_size }

fn hold_for_readers() -> List<Lock> {
  var rng = random.new(0), sections = List.filled_by(section_count, section => u16(section))
  rng.shuffle(edit sections)
  sections.map(section => {
    size = rng.between(min_size, page_size)
    start = section_start(section) + rng.between(0, page_size - size)
    rangelock.acquire([reading(start, start + size)])
  })
}

fn random_span(edit rng: Rng) -> Span {
  size = rng.between(min_size, max_size)
  start = if rng.below(10) == 0 {
    rng.between(0, busy_size - size)
  } else {
    section_start(rng.below(section_count)) + page_size + rng.between(0, max_size - size)
  }

  if rng.below(3) == 0 { writing(start, start + size) } else { reading(start, start + size) }
}

fn edit_file(seed: Int, requests: Int, work: Int) {
  var rng = random.new(seed), wanted = List<Span>()
  for _ in 0..requests {
    wanted.clear()
    count = if rng.below(5) == 0 { rng.between(2, 8) } else { 1 }
    for _ in 0..count { wanted.push(random_span(edit rng)) }

    var lock = rangelock.acquire(wanted)
    for _ in 0..work { _ = rng.next() }

    range = wanted[rng.below(count)].range
    third = (range.end - range.start) / 3
    (start, end) = (range.start + third, range.end - third)
    match rng.below(16) {
      0 => lock.release(start, end)
      1 => lock.shrink_to(start, end)
      2 => lock.downgrade(start, end)
      3 => lock.split_off(start, end).unlock()
      else => {}
    }

    lock.unlock()
  }
}

fn save(seed: Int) {
  var rng = random.new(seed)
  stride = page_count / pages_per_save
  pages = List.filled_by(pages_per_save, n => {
    start = (n * stride + rng.below(stride)) * page_size
    reading(start, start + page_size)
  })

  var lock = rangelock.acquire(pages)
  for n, page in pages {
    if n % 64 == 0 { _ = tasks.sleep(0s) }  // Lets the editor on this thread run.
    lock.release(page.range.start, page.range.end)
  }
}

fn run_round(threads: Int, round: Int, work: Int) {
  with Locks = rangelock.new() {
    _readers = hold_for_readers()
    requests = requests_per_round / threads / saves_per_round
    cores.each(
      threads,
      thread => for part in 0..saves_per_round {
        seed = (round * threads + thread) * saves_per_round + part
        _ = tasks.all(() => if thread == 0 { save(seed) }, () => edit_file(seed, requests, work))
      },
    )
  }
}

fn main() {
  numbers = Env.args().map(arg => arg.to_int() else panic("each argument has to be a number"))
  (threads, rounds, work) = (numbers.get(0) else 4, numbers.get(1) else 5, numbers.get(2) else 0)

  start = Clock.monotonic()
  for round in 0..rounds { run_round(threads, round, work) }
  time = Clock.monotonic() - start
  each_request = time.micros() * 1000 / (rounds * requests_per_round)
  Console.print(
    "{threads.with_noun("thread", "threads")}: {time.ms()} ms, {each_request} ns a request"
  )
}
