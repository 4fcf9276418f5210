// A holder gives up its pages one at a time. Checks that this isn't slowed much by a waiter, or by
// which end it starts from, as it would be if each step went through all of the ranges.

import random
import rangelock { Locks, Span, reading, writing }
import ./timing { Trial, exit_code, passes, time_of }
import ./waiters { with_waiters }

const page_size = 4096
const max_slowdown = 10

type Shape = nothing | whole_file | every_page | every_other_page
type Edit = release | downgrade | split_off
type Order = forward | backward | from_both_ends | shuffled

data Job {
  held: Shape,
  edit_made: Edit,
  order: Order,
  waited_for: Shape = :nothing,
  page_count: Int = 20_000,
}

// There's a gap after each page, so that they stay separate ranges.
fn page_start(page: Int) -> Int { 2 * page * page_size }

fn Shape.spans(self, page_count: Int, span_of: fn(Int, Int) -> Span) -> List<Span> {
  stride = match self {
    :nothing => return []
    :whole_file => return [span_of(0, page_start(page_count))]
    :every_page => 1
    :every_other_page => 2
  }

  List.filled_by(page_count / stride, n => {
    start = page_start(n * stride)
    span_of(start, start + page_size)
  })
}

fn Order.pages(self, page_count: Int) -> List<Int> {
  var pages = List.filled_by(page_count, n => match self {
    :forward | :shuffled => n
    :backward => page_count - 1 - n
    :from_both_ends => if n % 2 == 0 { n / 2 } else { page_count - 1 - n / 2 }
  })

  var rng = random.new(1)
  if self is :shuffled { rng.shuffle(edit pages) }
  pages
}

fn Job.time(self) -> Duration {
  with Locks = rangelock.new() {
    var lock = rangelock.acquire(@held.spans(@page_count, writing))
    starts = @order.pages(@page_count).map(page_start)
    (time, _) = with_waiters([@waited_for.spans(@page_count, reading)], () => {
      taken = time_of(
        () => for start in starts {
          match @edit_made {
            :release => lock.release(start, start + page_size)
            :downgrade => lock.downgrade(start, start + page_size)
            :split_off => lock.split_off(start, start + page_size).unlock()
          }
        }
      )

      lock.release(0, Int.max_value())
      taken
    })

    time
  }
}

fn Job.keeps_up(self, usual: Duration) -> Bool {
  passes("{self}", () => Trial { time: @time(), limit: usual * max_slowdown })
}

fn main() -> u8 {
  var results = List<Bool>()
  for held in [Shape.whole_file, :every_page] {
    for edit_made in Edit.all {
      for order in Order.all {
        alone = Job { held, edit_made, order }
        usual = alone.time()
        for waited_for in [Shape.whole_file, :every_page, :every_other_page] {
          results.push(Job { ..alone, waited_for }.keeps_up(usual))
        }
      }
    }
  }

  forward = Job { held: :whole_file, edit_made: :release, order: :forward, page_count: 100_000 }
  results.push(Job { ..forward, order: :backward }.keeps_up(forward.time()))
  exit_code(results)
}
