// Growing a lock, through the calls that a user has.

import cores
import rangelock { Deadlock, Locks, acquire, reading, writing }
import sim
import tasks
import ./helpers { Session, Sessions, Timer, is_all_free, is_free }

with Locks = rangelock.new()

test "each byte gets the stronger of its old and asked modes" {
  var lock = acquire([reading(0, 100), writing(200, 300)])
  wanted = [writing(40, 60), reading(100, 150), reading(250, 350)]
  if each(true, false) { lock.grow(wanted, 0s) } else { expect lock.try_grow(wanted) }
  expect lock.held()
    == [reading(0, 40), writing(40, 60), reading(60, 150), writing(200, 300), reading(300, 350)]
}

test "an upgrade passes the writer that it holds up, and later requests wait behind it" {
  timer = Timer()
  (upgraded_at, _, writer_at, reader_at) = tasks.all(
    () => {
      var lock = acquire([reading(0, 100)])
      timer.wait_for(2)
      lock.grow([writing(0, 100)])
      upgraded_at = timer.now()
      expect lock.held() == [writing(0, 100)]
      timer.wait_for(15)
      upgraded_at
    },
    () => timer.hold(0, [reading(0, 100)]),
    () => timer.hold(1, [writing(0, 100)]),
    () => timer.hold(3, [reading(0, 10)]),
  )

  expect (upgraded_at, writer_at, reader_at) == (10, 15, 25)

  // Each of the three looks once before it sleeps, and once when it's woken.
  expect Locks.is_granted.calls.size == 6
}

test "a growth waits behind a request that its lock doesn't hold up" {
  timer = Timer()
  _ = tasks.all(
    () => {
      var lock = acquire([writing(0, 10)])
      timer.wait_for(2)
      expect not lock.try_grow([writing(150, 160)]) and lock.held() == [writing(0, 10)]
      lock.grow([writing(150, 160)])
      expect timer.now() == 12 and lock.held() == [writing(0, 10), writing(150, 160)]
    },
    () => timer.hold(0, [writing(100, 110)]),
    () => {
      timer.wait_for(1)
      var lock = acquire([writing(100, 200)])
      expect timer.now() == 10
      timer.wait_for(12)
      lock.release(150, 160)
      timer.wait_for(20)
    },
  )
}

test "a growth passes a chain, and stays ahead when the chain is broken" {
  timer = Timer()
  (_, _, granted_at) = tasks.all(
    () => {
      var lock = acquire([writing(0, 10)])
      timer.wait_for(3)
      lock.grow([writing(40, 50)], 0s)
      timer.wait_for(5)
      part = lock.split_off(40, 50)
      lock.unlock()
      timer.wait_for(6)
      part.unlock()
    },
    () => {
      timer.wait_for(1)
      tasks.cancel_when(
        () => { expect acquire([writing(0, 30)]) fails :by_sibling },
        () => timer.wait_for(4),
      )
    },
    () => timer.hold(2, [writing(20, 50)]),
  )

  expect granted_at == 6
}

test "the second of two readers to upgrade is refused at once, and keeps its bytes" {
  timer = Timer()
  _ = tasks.all(
    () => {
      var lock = acquire([reading(0, 100)])
      timer.wait_for(1)
      lock.grow([writing(0, 10)])
      expect timer.now() == 3 and lock.held() == [writing(0, 10), reading(10, 100)]
    },
    () => {
      var lock = acquire([reading(0, 100)])
      timer.wait_for(2)
      expect lock.grow([writing(90, 100)], each(1h, 0s)) fails Deadlock {}
      expect not lock.try_grow([writing(90, 100)])
      expect timer.now() == 2 and lock.held() == [reading(0, 100)]
      timer.wait_for(3)
      lock.release(0, 10)
      timer.wait_for(9)
    },
  )
}

test "the growth that would close a circle of three is refused" {
  timer = Timer()
  _ = tasks.all(
    () => {
      var lock = acquire([writing(0, 10)])
      timer.wait_for(1)
      lock.grow([reading(10, 20)])
      expect timer.now() == 5
    },
    () => {
      var lock = acquire([writing(10, 20)])
      timer.wait_for(2)
      lock.grow([reading(20, 30)])
      expect timer.now() == 4
      timer.wait_for(5)
    },
    () => {
      var lock = acquire([writing(20, 30)])
      timer.wait_for(3)
      expect lock.grow([reading(0, 10)]) fails Deadlock {}
      expect timer.now() == 3
      timer.wait_for(4)
      lock.downgrade(20, 30)
      timer.wait_for(9)
    },
  )
}

test "a growth that times out gains nothing, and lets in those behind it" {
  timer = Timer()
  var lock = acquire([reading(0, 100)])
  _other = acquire([reading(0, 10)])
  (_, granted_at) = tasks.all(
    () => {
      expect lock.grow([writing(0, 100), writing(500, 600)], 1s) fails :timed_out
      expect lock.held() == [reading(0, 100)]
    },
    () => tasks.map([reading(50, 60), writing(500, 510)], span => {
      _ = tasks.sleep(1ms)
      timer.hold(0, [span])
    }),
  )

  expect granted_at == [1, 1]
}

test "of a split lock's parts, only the one that holds up a waiter can grow past it" {
  timer = Timer()
  var lock = acquire([writing(0, 30)])
  (_, granted_at) = tasks.all(
    () => {
      timer.wait_for(2)
      var part = lock.split_off(20, 30)
      expect not part.try_grow([writing(40, 50)])
      expect lock.try_grow([writing(40, 50)]) and lock.held() == [writing(0, 20), writing(40, 50)]
      timer.wait_for(3)
      replace(edit lock, acquire([])).unlock()
      timer.wait_for(5)
      expect part.held() == [writing(20, 30)]
    },
    () => timer.hold(1, [writing(0, 10), writing(40, 50)]),
  )

  expect granted_at == 3
}

test "a circle through a plain request is refused, and canceling that lets the other growth in" {
  timer = Timer()
  _ = tasks.all(
    () => {
      var lock = acquire([writing(0, 10)])
      timer.wait_for(3)
      expect lock.grow([reading(20, 30)]) fails Deadlock {}
      expect timer.now() == 3 and lock.held() == [writing(0, 10)]
      timer.wait_for(9)
    },
    () => {
      var lock = acquire([writing(20, 30)])
      timer.wait_for(2)
      lock.grow([writing(40, 50)])
      expect timer.now() == 4 and lock.held() == [writing(20, 30), writing(40, 50)]
    },
    () => {
      timer.wait_for(1)
      tasks.cancel_when(
        () => {
          expect acquire([writing(0, 10), writing(40, 50)]) fails :by_sibling
        },
        () => timer.wait_for(4),
      )
    },
  )
}

test "a lock that grows and releases in turn keeps a waiter out until it leaves its way" {
  timer = Timer()
  var lock = acquire([reading(0, 10)])
  (_, granted_at) = tasks.all(
    () => {
      timer.wait_for(2)
      lock.grow([reading(10, 20)], 0s)
      lock.release(0, 10)
      lock.grow([reading(0, 10)], 0s)
      lock.release(10, 20)
      timer.wait_for(3)
      lock.release(0, 10)
      timer.wait_for(4)
      expect not lock.try_grow([reading(0, 10)]) and lock.held().is_empty()
    },
    () => timer.hold(1, [writing(0, 20)]),
  )

  expect granted_at == 3
}

test "asking only for what the lock has succeeds at once, whoever is waiting" {
  timer = Timer()
  _ = tasks.all(
    () => {
      var lock = acquire([writing(0, 10), reading(10, 20)])
      timer.wait_for(2)
      lock.grow(each([], [writing(30, 30)], [reading(0, 20), writing(0, 10)]), 0s)
      expect lock.held() == [writing(0, 10), reading(10, 20)]
    },
    () => timer.hold(1, [writing(0, 40)]),
  )
}

test "a canceled growth says why, and one that needn't wait succeeds even then" {
  var lock = acquire([reading(0, 10)])
  _other = acquire([reading(0, 5)])
  tasks.cancel_when(
    () => {
      expect lock.grow([writing(0, 20)]) fails :by_sibling
      expect lock.held() == [reading(0, 10)] and is_free([reading(0, 10), writing(10, 20)])
      lock.grow([writing(5, 20)])
    },
    () => { _ = tasks.sleep(1s) },
  )

  expect lock.held() == [reading(0, 5), writing(5, 20)]
}

test "the parts of a split lock block each other" {
  var lock = acquire([writing(0, 20)])
  part = lock.split_off(10, 20)
  expect lock.grow([reading(10, 11)], 1s) fails :timed_out
  part.unlock()
  expect lock.try_grow([reading(10, 11)])
}

test "gained bytes are held against others, and are given up like any others" {
  size = each(10, 1 << 20, 1 << 30)  // In one block, in several, and wide.
  var lock = acquire(each([], [reading(0, 1)], [reading(0, 1 << 30)]))
  lock.grow([writing(0, 4 * size)])
  lock.shrink_to(0, 4 * size)
  expect not is_free([reading(4 * size - 1, 4 * size)])
  lock.release(0, size)
  lock.downgrade(size, 2 * size)
  part = lock.split_off(3 * size, 4 * size)
  expect lock.held() == [reading(size, 2 * size), writing(2 * size, 3 * size)]
  expect is_free([writing(0, size), reading(size, 2 * size)])
  lock.unlock()
  expect is_free([writing(0, 3 * size)]) and not is_free([reading(4 * size - 1, 4 * size)])
  part.unlock()
  expect is_all_free()
}

test "a thread that's stopped while it waits to grow leaves nothing behind" {
  sim.allow_panics(1)
  other = acquire([reading(0, 10)])
  end = each(20, 1 << 30)
  expect tasks.isolated(() => tasks.each_index(2, n => {
    if n == 0 {
      var lock = acquire([reading(0, 15)])
      lock.grow([writing(0, end)])
    }

    _ = tasks.sleep(1s)
    expect not is_free([reading(19, 20)])
    panic("a bug beside the grower")
  })) fails tasks.StopReport { .. }

  expect is_free([reading(0, 10), writing(10, end)])
  other.unlock()
  expect is_all_free()
}

test "a lock can grow in a shared type, and in an atomic block" with Sessions = Session {} {
  sim.allow_panics(1)
  Sessions.try_acquire([reading(0, 10)])

  // The lock belongs to the session, so it outlasts the task that grew it.
  expect tasks.isolated(() => {
    if Sessions.try_grow([writing(0, 1 << 20)]) { panic("a bug after the growth") }
  }) fails tasks.StopReport { .. }

  var lock = acquire([])
  expect atomic Locks {
    not lock.try_grow([reading(0, 1 << 21)]) and lock.try_grow([reading(1 << 20, 1 << 21)])
  }

  Sessions.close()
  lock.unlock()
  expect is_all_free()
}

type Record { count: Int }

locked port Seats = Record { left, set_left }

fn Record.left(self) -> Int { @count }

fn Record.set_left(edit self, count: Int) { @count = count }

// This is the example in README.md.
fn book() -> Bool {
  var lock = rangelock.acquire([reading(0, 8)])
  if Seats.left() == 0 { return false }

  lock.grow([writing(0, 8)]) catch Deadlock(_) {
    // Another reader is waiting to write, and can't until this one lets go.
    lock.unlock()
    lock = rangelock.acquire([writing(0, 8)])
    if Seats.left() == 0 { return false }  // What was read before is out of date.
  }

  Seats.set_left(Seats.left() - 1)
  true
}

test "threads that read, check and write never sell a seat twice" with Seats = Record { count: 2 } {
  simulate(only: [], () => {
    expect cores.map([0, 1, 2, 3], _ => book()).count(is_booked => is_booked) == 2
    expect Seats.left() == 0 and is_all_free()
  })
}
