// Lines up waiters for the timed scripts. It has no main, so it isn't run as a script.

import rangelock { Locks, Span }
import tasks

// When a waiter got its lock, and when it let go.
pub data Turn { start: MonotonicTime, end: MonotonicTime }

type Counter { count: Int = 0 }

shared port Asked = Counter { next, so_far }

fn Counter.next(edit self) -> Int { replace(edit @count, @count + 1) }

fn Counter.so_far(self) -> Int { @count }

// Runs `work` once there's a waiter for each of the requests, in their order. The work has to let
// them all in by its end, and each then holds its lock for `stay`. Also returns their turns.
pub fn with_waiters<T: Owned, E>(
  requests: [List<Span>],
  work: fn() -> T fails E,
  stay: Duration = 0s,
) -> (T, List<Turn>) {
  with Asked = Counter {} {
    (result, turns) = tasks.all(
      () => {
        while Asked.so_far() < requests.size and tasks.sleep(1ms) is :woke {}
        work()
      },
      () => tasks.map_index(requests.size, _ => {
        // No other task runs between this and joining the line, so any of them may start first.
        n = Asked.next()
        (n, take_turn(requests[n], stay))
      }),
    )

    (result, turns.sorted_by(((n, _)) => n).map(((_, turn)) => turn))
  }
}

fn take_turn(wanted: [Span], stay: Duration) -> Turn {
  _lock = rangelock.acquire(wanted)
  start = Clock.monotonic()
  _ = tasks.sleep(stay)
  Turn { start, end: Clock.monotonic() }
}
