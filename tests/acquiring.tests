// Asking for locks, and waiting in line for them.

import rangelock { Locks, Span, acquire, reading, writing }
import tasks
import ./helpers { Session, Sessions, Timer, is_all_free, is_free }

with Locks = rangelock.new()

test "a lock is held until it's unlocked, or its block ends" {
  lock = acquire([writing(0, 10)])
  expect not is_free([reading(9, 10)]) and is_free([writing(10, 20)])
  lock.unlock()
  if is_all_free() {
    _lock = acquire([reading(0, 10)])
    expect is_free([reading(0, 10)]) and not is_free([writing(0, 1)])
  }

  expect is_all_free()
}

test "a request for no bytes never waits" {
  _lock = acquire([writing(0, 10)])
  expect acquire([], 0s) succeeds
  expect acquire([writing(5, 5)], 0s) succeeds
}

test "tasks wait only where their bytes overlap, and in the order that they came" {
  timer = Timer()
  wanted = [reading(0, 10), writing(5, 15), reading(5, 6), reading(0, 5), writing(15, 20)]
  expect tasks.map_index(5, n => timer.hold(n, [wanted[n]])) == [0, 10, 20, 3, 4]
}

test "requests that name the same ranges in opposite orders don't deadlock" {
  timer = Timer()
  (low, high) = (writing(0, 10), writing(20, 30))
  wanted: List<List<Span>> = [[low], [low, high], [high, low], [high]]
  expect tasks.map_index(4, n => timer.hold(n, wanted[n])) == [0, 10, 20, 30]
}

test "a release wakes only the task that can proceed" {
  timer = Timer()
  _ = tasks.map_index(21, n => timer.hold(0, [writing(0, 10)]))

  // Each of the 20 waiters looks once before it sleeps, and once when it's woken.
  expect Locks.is_granted.calls.size == 40
}

// Neither would compile if the package used an `atomic` block.
test "a lock can be used in a shared type, and in an atomic block" with Sessions = Session {} {
  Sessions.try_acquire([writing(0, 10), writing(1 << 20, 1 << 30)])
  Sessions.release(5, 1 << 29)
  expect atomic Locks { is_free([writing(5, 10)]) and not is_free([writing(0, 5)]) }
  Sessions.close()
  expect is_all_free()
}
