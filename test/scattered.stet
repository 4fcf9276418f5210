// An editor grows to the whole file, past a backup and 20,000 writers that wait behind it. Checks
// that this is quick however the file's records are dealt among the writers.

import random
import rangelock { Lock, Locks, Span, acquire, reading, writing }
import ./timing { exit_code, is_quick, time_of }
import ./waiters { with_waiters }

const writer_count = 20_000
const records_each = 32
const record_count = writer_count * records_each
const file_size = 4096 + 128 * record_count

type Deal = spread_evenly | shuffled

fn Deal.requests(self) -> List<List<Span>> {
  var records =
    List.filled_by(record_count, n => n / records_each + n % records_each * writer_count)
  var rng = random.new(1)
  if self is :shuffled { rng.shuffle(edit records) }

  records.chunks(records_each)
    .map(own => own.map(n => writing(4096 + 128 * n, 4096 + 128 * n + 64)))
}

fn edit_file(take lock: Lock, may_wait: Bool) -> Duration {
  whole = writing(0, file_size)
  time = time_of(() => if may_wait {
    lock.grow([whole], 0s)
  } else if not lock.try_grow([whole]) {
    panic("the growth was refused")
  })

  if lock.held() != [whole] { panic("the lock doesn't list just the file") }
  time
}

fn time_growth(deal: Deal, may_wait: Bool) -> Duration {
  backup: List<Span> = [reading(0, file_size)]
  with Locks = rangelock.new() {
    var lock = acquire([writing(0, 64)])
    (time, turns) = with_waiters(
      [backup] + deal.requests(),
      () => edit_file(replace(edit lock, acquire([])), may_wait),
      stay: 10ms,  // Lets the writers go on, if any was let in along with the backup.
    )

    if turns[1..].any(writer => writer.start < turns[0].end) {
      panic("a writer got in ahead of the backup")
    }

    time
  }
}

fn main() -> u8 {
  exit_code(Deal.all.flat_map(deal => [
    is_quick("{deal}, by grow", () => time_growth(deal, true)),
    is_quick("{deal}, by try_grow", () => time_growth(deal, false)),
  ]))
}
