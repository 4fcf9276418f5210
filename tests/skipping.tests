// Taking what's free of a range, through the calls that a user has.

import rangelock { Lock, Locks, Range, Span, acquire, acquire_free, reading, try_acquire, writing }
import sim
import tasks
import ./helpers { Session, Sessions, Timer, is_all_free, is_free }

with Locks = rangelock.new()

test "a reader skips the bytes that are being written" {
  _others = [acquire([writing(20, 30)]), acquire([reading(50, 60)])]
  expect acquire_free(reading(0, 100)).held() == [reading(0, 20), reading(30, 100)]
}

test "a writer skips the bytes that are held at all" {
  _others = [acquire([writing(20, 30)]), acquire([reading(50, 60)])]
  expect acquire_free(writing(0, 100)).held() == [writing(0, 20), writing(30, 50), writing(60, 100)]
}

test "a lock may get nothing, and skipped bytes don't come to it later" {
  writer = acquire([writing(0, 100)])
  (busy, empty) = (acquire_free(reading(10, 90)), acquire_free(writing(200, 200)))
  expect busy.held().is_empty() and empty.held().is_empty()
  writer.unlock()
  expect is_all_free() and busy.held().is_empty()
}

test "bytes that were released or downgraded are free" {
  var writer = acquire([writing(0, 100)])
  writer.release(40, 60)
  writer.downgrade(0, 10)
  expect acquire_free(reading(0, 200)).held()
    == [reading(0, 10), reading(40, 60), reading(100, 200)]
}

test "others wait for the bytes that it got, and not for those that it skipped" {
  timer = Timer()
  var others: List<Lock> = [acquire([writing(20, 30)])], lock = acquire_free(writing(0, 100))
  (_, writer_at, reader_at) = tasks.all(
    () => {
      timer.wait_for(3)
      others.clear()
      timer.wait_for(4)
      lock.downgrade(0, 10)
    },
    () => timer.hold(1, [writing(20, 30)]),
    () => timer.hold(2, [reading(0, 10)]),
  )

  expect (writer_at, reader_at) == (3, 4)

  // Each of the two looks once before it sleeps, and once when it's woken.
  expect Locks.is_granted.calls.size == 4
}

test "the lock can grow into the bytes that it skipped" {
  timer = Timer()
  _ = tasks.all(
    () => timer.hold(0, [writing(20, 30)]),
    () => {
      timer.wait_for(1)
      var lock = acquire_free(reading(0, 100))
      lock.grow([reading(0, 100)])
      expect timer.now() == 10 and lock.held() == [reading(0, 100)]
    },
  )
}

test "a reader skips the bytes that a writer waits for, and that writer gets in next" {
  timer = Timer()
  (_, writer_at, _) = tasks.all(
    () => timer.hold(0, [reading(20, 30)]),
    () => timer.hold(1, [writing(0, 50)]),
    () => {
      timer.wait_for(2)
      lock = acquire_free(reading(0, 100))
      timer.wait_for(30)
      expect lock.held() == [reading(50, 100)]
    },
  )

  expect writer_at == 10
}

test "it doesn't get in ahead of a conflicting request or growth that waits" {
  timer = Timer()
  (is_growth, end) = (each(false, true), each(100, Int.max_value()))
  _ = tasks.all(
    () => timer.hold(0, [reading(20, 30)]),
    () => {
      timer.wait_for(1)
      wanted = [writing(0, 50), reading(60, 70)]
      var lock = acquire([])
      if is_growth { lock.grow(wanted) } else { lock = acquire(wanted) }
      expect timer.now() == 10
    },
    () => {
      timer.wait_for(2)
      expect acquire_free(writing(0, end)).held() == [writing(50, 60), writing(70, end)]
      lock = acquire_free(reading(0, end))
      timer.wait_for(20)
      expect lock.held() == [reading(50, end)]
    },
  )
}

test "a growth into skipped bytes isn't refused, even if the lock that skipped them waits for it" {
  timer = Timer()
  var editor = acquire([writing(20, 30), writing(200, 210)])
  _ = tasks.all(
    () => {
      timer.wait_for(1)
      editor.release(20, 30)
      if each(true, false) {
        editor.grow([writing(20, 30)], 0s)
      } else {
        expect editor.try_grow([writing(20, 30)])
      }

      editor.release(200, 210)
    },
    () => {
      var saver = acquire_free(reading(0, 100))
      saver.grow([reading(200, 210)])
    },
  )
}

test "a lock that got nothing grows behind a writer that was already waiting" {
  timer = Timer()
  (_, writer_at, _) = tasks.all(
    () => timer.hold(0, [writing(0, 100)]),
    () => timer.hold(1, [writing(0, 100)]),
    () => {
      timer.wait_for(2)
      var lock = acquire_free(reading(0, 100))
      expect lock.held().is_empty()
      lock.grow([reading(0, 10)])
      expect timer.now() == 20 and lock.held() == [reading(0, 10)]
    },
  )

  expect writer_at == 10
}

test "it skips a last byte that a lock has grown into, which is free once that lock ends" {
  end = Int.max_value()
  var other = acquire([reading(0, 10)])
  other.grow([writing(end - 1, end)])
  expect other.held() == [reading(0, 10), writing(end - 1, end)]

  lock = acquire_free(writing(0, end))
  expect lock.held() == [writing(10, end - 1)]
  other.unlock()

  skipped = [writing(0, 10), writing(end - 1, end)]
  expect try_acquire(skipped)?.held() == skipped and lock.held() == [writing(10, end - 1)]
}

test "a range of any size is taken to the byte, and its lock can be edited like any other" {
  end = each(100, 1 << 20, 1 << 30, Int.max_value())
  other = acquire([writing(0, 1), writing(50, 51), writing(end - 1, end)])
  var lock = acquire_free(writing(0, end))
  expect lock.held() == [writing(1, 50), writing(51, end - 1)]

  skipped = other.held()
  other.unlock()
  expect is_free(skipped)
  for byte in [1, 49, 51, end - 2] { expect not is_free([reading(byte, byte + 1)]) }

  lock.release(10, 20)
  lock.downgrade(40, 60)
  lock.shrink_to(0, 70)
  part = lock.split_off(45, 55)
  expect part.held() == [reading(45, 50), reading(51, 55)]
  expect lock.held()
    == [writing(1, 10), writing(20, 40), reading(40, 45), reading(55, 60), writing(60, 70)]
  lock.unlock()
  part.unlock()
  expect is_all_free()
}

test "a thread that's stopped by a memory limit during the call leaves nothing behind" {
  sim.allow_panics(1)
  others = List.filled_by(5000, n => acquire([writing(2 * n, 2 * n + 1)]))
  wanted = reading(0, each(10_000, 1 << 30))

  // After a first call, the stripes have no strangers to report, so the stop comes later.
  if each(true, false) { acquire_free(wanted).unlock() }
  expect tasks.isolated(
    limits: tasks.Limits { memory: 32 << 10 },
    () => acquire_free(wanted).unlock(),
  ) fails tasks.StopReport { .. }

  _ = take others
  expect is_all_free()
}

test "it works in a shared type, and in an atomic block" with Sessions = Session {} {
  reader = acquire([reading(20, 30)])
  Sessions.acquire_free(writing(0, 100))
  expect atomic Locks {
    acquire_free(reading(0, 1 << 30)).held() == [reading(20, 30), reading(100, 1 << 30)]
  }

  Sessions.close()
  reader.unlock()
  expect is_all_free()
}

type Copied { ranges: List<(Int, Int)> = [] }

locked port Backup = Copied { save }

fn Copied.save(edit self, range: Range) { @ranges.push((range.start, range.end)) }

// This is the example in README.md.
fn save(size: Int) {
  lock = rangelock.acquire_free(reading(0, size))
  var skipped = List<Span>(), reached = 0
  for span in lock.held() {
    if reached < span.range.start { skipped.push(reading(reached, span.range.start)) }
    Backup.save(span.range)
    reached = span.range.end
  }

  if reached < size { skipped.push(reading(reached, size)) }
  lock.unlock()  // This has to come before it waits for another lock.

  for span in skipped {
    _later = rangelock.acquire([span])
    Backup.save(span.range)
  }
}

test "a saver copies what's free at once, and then each byte that it skipped"
    with Backup = Copied {} {
  timer = Timer()
  _ = tasks.all(
    () => timer.hold(0, [writing(0, 10), writing(40, 50), writing(90, 110)]),
    () => {
      timer.wait_for(1)
      save(100)
    },
    () => {
      timer.wait_for(2)
      expect Backup.ranges == [(10, 40), (50, 90)] and is_free([writing(10, 40), writing(50, 90)])
    },
  )

  expect Backup.ranges == [(10, 40), (50, 90), (0, 10), (40, 50), (90, 100)] and is_all_free()
}
