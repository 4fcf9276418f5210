// An editor grows to the whole file, past a backup and 20,000 writers that wait behind it. Checks
// that this is quick however the file's records are dealt among the writers.

import random
import rangelock { Lock, Locks, Span, acquire, reading, writing }
import tasks
import ./timing { exit_code, is_quick, time_of }

const writer_count = 20_000
const records_each = 32
const record_count = writer_count * records_each
const file_size = 4096 + 128 * record_count

type Deal = spread_evenly | shuffled

fn Deal.requests(self) -> List<List<Span>> {
  var records =
    List.filled_by(record_count, n => n / records_each + n % records_each * writer_count)
  var rng = random.new(1)
  if self is :shuffled { rng.shuffle(edit records) }

  records.chunks(records_each)
    .map(own => own.map(n => writing(4096 + 128 * n, 4096 + 128 * n + 64)))
}

type Counts { asked: Int = 0, got_in: Int = 0 }

shared port Writers = Counts { note_asking, note_getting_in, counts }

fn Counts.note_asking(edit self) { @asked += 1 }

fn Counts.note_getting_in(edit self) { @got_in += 1 }

fn Counts.counts(self) -> (Int, Int) { (@asked, @got_in) }

fn write(wanted: [Span]) {
  Writers.note_asking()
  _lock = acquire(wanted) catch _ { return }
  Writers.note_getting_in()
}

fn edit_file(take lock: Lock, may_wait: Bool) -> Duration {
  while tasks.sleep(1ms) is :woke and Writers.counts().0 < writer_count {}

  whole = writing(0, file_size)
  time = time_of(() => if may_wait {
    lock.grow([whole], 0s)
  } else if not lock.try_grow([whole]) {
    panic("the growth was refused")
  })

  if lock.held() != [whole] { panic("the lock doesn't list just the file") }
  time
}

fn back_up() {
  _lock = acquire([reading(0, file_size)], 10m)
  _ = tasks.sleep(10ms)  // Lets the writers go on, if any was let in.
  if Writers.counts().1 > 0 { panic("a writer got in ahead of the backup") }
}

fn time_growth(deal: Deal, may_wait: Bool) -> Duration {
  requests = deal.requests()
  with Locks = rangelock.new(), Writers = Counts {} {
    var lock = acquire([writing(0, 64)])
    (time, _, _) = tasks.all(
      () => edit_file(replace(edit lock, acquire([])), may_wait),
      () => tasks.each_index(writer_count, n => write(requests[n])),
      () => back_up(),  // The last of these starts first.
    )

    time
  }
}

fn main() -> u8 {
  exit_code(Deal.all.flat_map(deal => [
    is_quick("{deal}, by grow", () => time_growth(deal, true)),
    is_quick("{deal}, by try_grow", () => time_growth(deal, false)),
  ]))
}
