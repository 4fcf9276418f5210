// Releasing, shrinking, downgrading and splitting what a lock holds.

import rangelock { Locks, acquire, reading, writing }
import tasks
import ./helpers { Timer, is_all_free, is_free }

with Locks = rangelock.new()

test "releasing the middle of a range leaves exactly the two ends" {
  var lock = acquire([writing(0, 100)])
  lock.release(40, 60)
  expect lock.held() == [writing(0, 40), writing(60, 100)]
  expect is_free([writing(40, 60)])
  expect not is_free([reading(39, 40)]) and not is_free([reading(60, 61)])
}

test "a release doesn't touch another holder's bytes" {
  var lock = acquire([reading(0, 10)])
  other = acquire([reading(5, 20)])
  lock.release(0, 100)
  expect lock.held().is_empty() and other.held() == [reading(5, 20)]
}

test "shrinking keeps only what was held inside the range" {
  var lock = acquire([reading(0, 10), writing(20, 30), writing(50, Int.max_value())])
  lock.shrink_to(5, 25)
  expect lock.held() == [reading(5, 10), writing(20, 25)]
  lock.shrink_to(7, 7)
  expect is_all_free()
}

test "waiters follow a holder that releases as it goes" {
  timer = Timer()
  var lock = acquire([writing(0, 30)])
  (_, granted_at) = tasks.all(
    () => for start in 0..30 by 10 {
      _ = tasks.sleep(1s)
      lock.release(start, start + 10)
    },
    () => tasks.map([25, 5, 15], start => timer.hold(0, [reading(start, start + 1)])),
  )

  expect granted_at == [3, 1, 2]
}

test "a downgrade changes only the exclusive bytes in its range, and pieces join up again" {
  var lock = acquire([writing(0, 30), reading(40, 50)])
  lock.downgrade(10, 20)
  expect lock.held() == [writing(0, 10), reading(10, 20), writing(20, 30), reading(40, 50)]
  lock.downgrade(20, 100)
  expect lock.held() == [writing(0, 10), reading(10, 30), reading(40, 50)]
}

test "a downgrade lets in the readers that are ahead of every waiting writer" {
  timer = Timer()
  var lock = acquire([writing(0, 10)])
  wanted = [reading(0, 10), reading(0, 10), writing(0, 10), reading(0, 10)]
  (_, granted_at) = tasks.all(
    () => {
      _ = tasks.sleep(5s)
      lock.downgrade(0, 10)
      _ = tasks.sleep(25s)
      lock.release(0, 10)
    },
    () => tasks.map_index(4, n => timer.hold(n, [wanted[n]])),
  )

  expect granted_at == [5, 5, 30, 40]
}

test "the parts of a split lock are given up separately, and both stay ahead of the waiters" {
  timer = Timer()
  var lock = acquire([writing(0, 30)])
  wanted = [reading(0, 5), reading(15, 16), reading(5, 25)]
  (_, granted_at) = tasks.all(
    () => {
      _ = tasks.sleep(1s)
      middle = lock.split_off(10, 20)
      expect middle.held() == [writing(10, 20)] and lock.held() == [writing(0, 10), writing(20, 30)]
      _ = tasks.sleep(1s)
      lock.release(0, 30)
      _ = tasks.sleep(1s)
      middle.unlock()
    },
    () => tasks.map(wanted, span => timer.hold(0, [span])),
  )

  expect granted_at == [2, 3, 3]
}

test "a reader of 40 ranges waits until the last write among them is gone, even from a split part" {
  timer = Timer()
  wanted = List.filled_by(40, n => reading(10 * n, 10 * n + 5))
  writes = [writing(0, 5), writing(200, 205), writing(390, 395)]
  var lock = acquire(writes + wanted.filter(span => not writes.any(own => own.range == span.range)))
  _ = tasks.all(
    () => {
      timer.wait_for(1)
      lock.downgrade(200, 205)
      timer.wait_for(2)
      lock.release(390, 395)
      timer.wait_for(3)
      var part = lock.split_off(0, 5)
      timer.wait_for(4)
      replace(edit lock, acquire([])).unlock()
      timer.wait_for(5)
      part.downgrade(0, 5)
      timer.wait_for(6)
    },
    () => {
      reader = acquire(wanted)
      expect timer.now() == 5 and reader.held() == wanted
    },
  )
}
