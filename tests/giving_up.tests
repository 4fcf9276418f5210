// Timeouts, cancels, panics and limits, none of which may leave anyone blocked.

import rangelock { Locks, acquire, reading, writing }
import sim
import tasks
import ./helpers { Timer, is_all_free, is_free }

with Locks = rangelock.new()

test "a waiter that times out lets in the tasks behind it" {
  timer = Timer()
  (_, _, granted_at) = tasks.all(
    () => timer.hold(0, [reading(0, 10)]),
    () => {
      _ = tasks.sleep(1s)
      expect acquire([writing(0, 10)], 4s) fails :timed_out
    },
    () => timer.hold(2, [reading(0, 10)]),
  )

  expect granted_at == 5 and is_all_free()
}

test "a waiter that's canceled says why, and leaves the line" {
  lock = acquire([writing(0, 10)])
  tasks.cancel_when(
    () => { expect acquire([writing(0, 20)]) fails :by_sibling },
    () => { _ = tasks.sleep(1s) },
  )

  expect tasks.limit_waits(1s, () => acquire([writing(0, 20)])) fails :timed_out
  lock.unlock()
  expect is_all_free()
}

test "a holder that panics gives up its lock" {
  sim.allow_panics(1)
  expect tasks.isolated(() => {
    _lock = acquire([writing(0, 10)])
    panic("a bug in the holder")
  }) fails tasks.StopReport { .. }

  expect is_all_free()
}

test "a waiter that's stopped by another task's panic leaves the line" {
  sim.allow_panics(1)
  lock = acquire([writing(0, 10)])
  expect tasks.isolated(() => tasks.each_index(2, n => {
    if n == 0 { acquire([writing(0, 20)]).unlock() }
    _ = tasks.sleep(1s)
    expect not is_free([writing(10, 20)])
    panic("a bug beside the waiter")
  })) fails tasks.StopReport { .. }

  lock.unlock()
  expect is_all_free()
}

test "a holder that's near its memory limit as it unlocks still wakes its 5,000 waiters" {
  timer = Timer()
  (_, granted_at) = tasks.all(
    () => tasks.isolated(limits: tasks.Limits { memory: 32 << 10 }, () => {
      lock = acquire([writing(0, 10)])
      _ = tasks.sleep(2s)
      lock.unlock()
    }),
    () => tasks.map_index(5000, _ => timer.hold(1, [reading(0, 10)])),
  )

  expect granted_at.all(second => second == 2)
}

test "a range that's backward or negative panics in the caller, and changes nothing" {
  sim.allow_panics(1)
  (start, end) = each((5, 4), (-1, 4))
  lock = acquire([reading(0, 10)])
  expect tasks.isolated(() => is_free([writing(start, end)])) fails tasks.StopReport { .. }
  expect lock.held() == [reading(0, 10)]
}

test "an edit with a backward or negative range panics in the caller, and harms nobody else" {
  sim.allow_panics(1)
  (start, end) = each((5, 4), (-1, 4), (-2, -1), (0, -1))
  call = each(0..4)
  size = each(10, 1 << 30)  // A stripe grants the first, and the arbiter the second.
  other = acquire([reading(0, 5)])
  expect tasks.isolated(() => {
    var lock = acquire([reading(0, size)])
    match call {
      0 => lock.release(start, end)
      1 => lock.shrink_to(start, end)
      2 => lock.downgrade(start, end)
      else => lock.split_off(start, end).unlock()
    }
  }) fails tasks.StopReport { .. }

  expect other.held() == [reading(0, 5)] and not is_free([writing(4, 5)])
  other.unlock()
  expect is_all_free()
}
