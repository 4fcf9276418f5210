import cores
import sim
import ./model { clash }
import ./samples { SmallRange, SmallSpan, byte_modes }
import ./tests/helpers { Session, Sessions, Timer, is_all_free, is_free }

with Locks = new()

test "a lock is held until it's unlocked, or its block ends" {
  lock = acquire([writing(0, 10)])
  expect not is_free([reading(9, 10)]) and is_free([writing(10, 20)])
  lock.unlock()
  if is_all_free() {
    _lock = acquire([reading(0, 10)])
    expect is_free([reading(0, 10)]) and not is_free([writing(0, 1)])
  }

  expect is_all_free()
}

test "a request for no bytes never waits" {
  _lock = acquire([writing(0, 10)])
  expect acquire([], 0s) succeeds
  expect acquire([writing(5, 5)], 0s) succeeds
}

test "tasks wait only where their bytes overlap, and in the order that they came" {
  timer = Timer()
  wanted = [reading(0, 10), writing(5, 15), reading(5, 6), reading(0, 5), writing(15, 20)]
  expect tasks.map_index(5, n => timer.hold(n, [wanted[n]])) == [0, 10, 20, 3, 4]
}

test "requests that name the same ranges in opposite orders don't deadlock" {
  timer = Timer()
  (low, high) = (writing(0, 10), writing(20, 30))
  wanted: List<List<Span>> = [[low], [low, high], [high, low], [high]]
  expect tasks.map_index(4, n => timer.hold(n, wanted[n])) == [0, 10, 20, 30]
}

test "a release wakes only the task that can proceed" {
  timer = Timer()
  _ = tasks.map_index(21, n => timer.hold(0, [writing(0, 10)]))

  // Each of the 20 waiters looks once before it sleeps, and once when it's woken.
  expect Locks.is_granted.calls.size == 40
}

test "a waiter that times out lets in the tasks behind it" {
  timer = Timer()
  (_, _, granted_at) = tasks.all(
    () => timer.hold(0, [reading(0, 10)]),
    () => {
      _ = tasks.sleep(1s)
      expect acquire([writing(0, 10)], 4s) fails :timed_out
    },
    () => timer.hold(2, [reading(0, 10)]),
  )

  expect granted_at == 5 and is_all_free()
}

test "a waiter that's canceled says why, and leaves the line" {
  lock = acquire([writing(0, 10)])
  tasks.cancel_when(
    () => { expect acquire([writing(0, 20)]) fails :by_sibling },
    () => { _ = tasks.sleep(1s) },
  )

  expect tasks.limit_waits(1s, () => acquire([writing(0, 20)])) fails :timed_out
  lock.unlock()
  expect is_all_free()
}

test "a holder that panics gives up its lock" {
  sim.allow_panics(1)
  expect tasks.isolated(() => {
    _lock = acquire([writing(0, 10)])
    panic("a bug in the holder")
  }) fails tasks.StopReport { .. }

  expect is_all_free()
}

test "a waiter that's stopped by another task's panic leaves the line" {
  sim.allow_panics(1)
  lock = acquire([writing(0, 10)])
  expect tasks.isolated(() => tasks.each_index(2, n => {
    if n == 0 { acquire([writing(0, 20)]).unlock() }
    _ = tasks.sleep(1s)
    expect not is_free([writing(10, 20)])
    panic("a bug beside the waiter")
  })) fails tasks.StopReport { .. }

  lock.unlock()
  expect is_all_free()
}

test "a holder that's near its memory limit as it unlocks still wakes its 5,000 waiters" {
  timer = Timer()
  (_, granted_at) = tasks.all(
    () => tasks.isolated(limits: tasks.Limits { memory: 32 << 10 }, () => {
      lock = acquire([writing(0, 10)])
      _ = tasks.sleep(2s)
      lock.unlock()
    }),
    () => tasks.map_index(5000, _ => timer.hold(1, [reading(0, 10)])),
  )

  expect granted_at.all(second => second == 2)
}

type WayOut = unlock | drop | release | shrink | downgrade | split_off | time_out | grow

// The ballast has the holder stopped before its call, at some step of it, or not at all.
test "however a thread lets go, and wherever a limit stops it, all of its waiters are woken" (
  way_out: WayOut,
  ballast: u8,
) {
  timer = Timer()
  sim.allow_panics(1)
  waiters = each(3, max_late_wakes, 5000)
  _reader = acquire([reading(10, 20)])
  (_, granted_at) = tasks.all(
    () => tasks.isolated(limits: tasks.Limits { memory: 32 << 10 }, () => {
      var lock = acquire([writing(0, if way_out is :time_out { 20 } else { 10 })], 2s) catch _ {
        return
      }

      _ = tasks.sleep(2s)
      used = List.filled(160 * Int(ballast), u8(0))
      match way_out {
        :unlock => lock.unlock()
        :release => lock.release(0, 10)
        :shrink => lock.shrink_to(5, 10)
        :downgrade => lock.downgrade(0, 10)
        :split_off => lock.split_off(0, 5).unlock()
        :grow => lock.grow([writing(0, 10), writing(20, 1 << 20)])
        :drop | :time_out => {}
      }

      expect used.all(byte => byte == 0)
    }) catch tasks.StopReport(_) {},
    () => tasks.map_index(waiters, _ => timer.hold(1, [reading(0, 5)])),
  )

  expect granted_at.all(second => second == 2)
  expect is_free([writing(0, 10)])
}

test "a range that's backward or negative panics in the caller, and changes nothing" {
  sim.allow_panics(1)
  (start, end) = each((5, 4), (-1, 4))
  lock = acquire([reading(0, 10)])
  expect tasks.isolated(() => is_free([writing(start, end)])) fails tasks.StopReport { .. }
  expect lock.held() == [reading(0, 10)]
}

test "an edit with a backward or negative range panics in the caller, and harms nobody else" {
  sim.allow_panics(1)
  (start, end) = each((5, 4), (-1, 4), (-2, -1), (0, -1))
  call = each(0..4)
  size = each(10, 1 << 30)  // A stripe grants the first, and the arbiter the second.
  other = acquire([reading(0, 5)])
  expect tasks.isolated(() => {
    var lock = acquire([reading(0, size)])
    match call {
      0 => lock.release(start, end)
      1 => lock.shrink_to(start, end)
      2 => lock.downgrade(start, end)
      else => lock.split_off(start, end).unlock()
    }
  }) fails tasks.StopReport { .. }

  expect other.held() == [reading(0, 5)] and not is_free([writing(4, 5)])
  other.unlock()
  expect is_all_free()
}

test "releasing the middle of a range leaves exactly the two ends" {
  var lock = acquire([writing(0, 100)])
  lock.release(40, 60)
  expect lock.held() == [writing(0, 40), writing(60, 100)]
  expect is_free([writing(40, 60)])
  expect not is_free([reading(39, 40)]) and not is_free([reading(60, 61)])
}

test "a release doesn't touch another holder's bytes" {
  var lock = acquire([reading(0, 10)])
  other = acquire([reading(5, 20)])
  lock.release(0, 100)
  expect lock.held().is_empty() and other.held() == [reading(5, 20)]
}

test "shrinking keeps only what was held inside the range" {
  var lock = acquire([reading(0, 10), writing(20, 30), writing(50, Int.max_value())])
  lock.shrink_to(5, 25)
  expect lock.held() == [reading(5, 10), writing(20, 25)]
  lock.shrink_to(7, 7)
  expect is_all_free()
}

test "waiters follow a holder that releases as it goes" {
  timer = Timer()
  var lock = acquire([writing(0, 30)])
  (_, granted_at) = tasks.all(
    () => for start in 0..30 by 10 {
      _ = tasks.sleep(1s)
      lock.release(start, start + 10)
    },
    () => tasks.map([25, 5, 15], start => timer.hold(0, [reading(start, start + 1)])),
  )

  expect granted_at == [3, 1, 2]
}

test "a downgrade changes only the exclusive bytes in its range, and pieces join up again" {
  var lock = acquire([writing(0, 30), reading(40, 50)])
  lock.downgrade(10, 20)
  expect lock.held() == [writing(0, 10), reading(10, 20), writing(20, 30), reading(40, 50)]
  lock.downgrade(20, 100)
  expect lock.held() == [writing(0, 10), reading(10, 30), reading(40, 50)]
}

test "a downgrade lets in the readers that are ahead of every waiting writer" {
  timer = Timer()
  var lock = acquire([writing(0, 10)])
  wanted = [reading(0, 10), reading(0, 10), writing(0, 10), reading(0, 10)]
  (_, granted_at) = tasks.all(
    () => {
      _ = tasks.sleep(5s)
      lock.downgrade(0, 10)
      _ = tasks.sleep(25s)
      lock.release(0, 10)
    },
    () => tasks.map_index(4, n => timer.hold(n, [wanted[n]])),
  )

  expect granted_at == [5, 5, 30, 40]
}

test "the parts of a split lock are given up separately, and both stay ahead of the waiters" {
  timer = Timer()
  var lock = acquire([writing(0, 30)])
  wanted = [reading(0, 5), reading(15, 16), reading(5, 25)]
  (_, granted_at) = tasks.all(
    () => {
      _ = tasks.sleep(1s)
      middle = lock.split_off(10, 20)
      expect middle.held() == [writing(10, 20)] and lock.held() == [writing(0, 10), writing(20, 30)]
      _ = tasks.sleep(1s)
      lock.release(0, 30)
      _ = tasks.sleep(1s)
      middle.unlock()
    },
    () => tasks.map(wanted, span => timer.hold(0, [span])),
  )

  expect granted_at == [2, 3, 3]
}

test "a reader of 40 ranges waits until the last write among them is gone, even from a split part" {
  timer = Timer()
  wanted = List.filled_by(40, n => reading(10 * n, 10 * n + 5))
  writes = [writing(0, 5), writing(200, 205), writing(390, 395)]
  var lock = acquire(writes + wanted.filter(span => not writes.any(own => own.range == span.range)))
  _ = tasks.all(
    () => {
      timer.wait_for(1)
      lock.downgrade(200, 205)
      timer.wait_for(2)
      lock.release(390, 395)
      timer.wait_for(3)
      var part = lock.split_off(0, 5)
      timer.wait_for(4)
      replace(edit lock, acquire([])).unlock()
      timer.wait_for(5)
      part.downgrade(0, 5)
      timer.wait_for(6)
    },
    () => {
      reader = acquire(wanted)
      expect timer.now() == 5 and reader.held() == wanted
    },
  )
}

// Neither would compile if the package used an `atomic` block.
test "a lock can be used in a shared type, and in an atomic block" with Sessions = Session {} {
  Sessions.try_acquire([writing(0, 10), writing(1 << 20, 1 << 30)])
  Sessions.release(5, 1 << 29)
  expect atomic Locks { is_free([writing(5, 10)]) and not is_free([writing(0, 5)]) }
  Sessions.close()
  expect is_all_free()
}

// Keeps its own record of who is using which bytes.
type Referee { users: Map<Int, List<Mode?>> = Map() }

locked port Watching = Referee { enter, leave }

fn Referee.enter(edit self, user: Int, bytes: [Mode?]) {
  expect not @users.any((other, theirs) => other != user and clash(bytes, theirs))
  @users[user] = copy bytes
}

fn Referee.leave(edit self, user: Int) { _ = @users.swap_remove(user) }

data Job { wanted: [SmallSpan; 2], is_patient: Bool, downgraded: SmallRange, moved: SmallRange }

test "on several cores, no writer has company and nobody is left waiting" (jobs: [Job; 4])
    with Watching = Referee {} {
  simulate(only: [], () => cores.each(jobs.size, core => {
    job = jobs[core]
    wanted = job.wanted.map(SmallSpan.span)

    // An impatient job's time runs out just as the job ahead of it finishes.
    var lock = acquire(wanted, if job.is_patient { forever } else { 15ms }) catch why {
      expect why is :timed_out and not job.is_patient
      return
    }

    Watching.enter(core, byte_modes(wanted))
    _ = tasks.sleep(5ms)

    Watching.leave(core)
    lock.downgrade(job.downgraded.range().start, job.downgraded.range().end)
    moved = lock.split_off(job.moved.range().start, job.moved.range().end)
    Watching.enter(core, byte_modes(lock.held() + moved.held()))
    _ = tasks.sleep(5ms)

    Watching.enter(core, byte_modes(moved.held()))
    lock.unlock()
    _ = tasks.sleep(5ms)
    Watching.leave(core)
  }))

  expect is_all_free()
}

data Growing { held: SmallSpan, growths: [(SmallSpan, Bool); 2] }

test "on several cores, growing locks keep their bytes and never deadlock" (jobs: [Growing; 4])
    with Watching = Referee {} {
  simulate(only: [], () => cores.each(jobs.size, core => {
    var held: List<Span> = [jobs[core].held.span()], lock = acquire(held)
    Watching.enter(core, byte_modes(held))
    for (wanted, is_patient) in jobs[core].growths {
      _ = tasks.sleep(5ms)
      {
        lock.grow([wanted.span()], if is_patient { forever } else { 5ms })
        held.push(wanted.span())
      } catch why {
        expect why is Deadlock(_) or not is_patient
      }

      expect byte_modes(lock.held()) == byte_modes(held)
      Watching.enter(core, byte_modes(held))
    }

    Watching.leave(core)
  }))

  expect is_all_free()
}

test "on several cores, no thread is woken before it can proceed" (modes: [[Mode; 4]; 3]) {
  simulate(only: [], () => {
    // Wide requests go straight to the line.
    cores.each(
      modes.size,
      core => for mode in modes[core] { _lock = acquire([Span { ..writing(0, 1 << 30), mode }]) },
    )

    // A waiter looks once before it sleeps, and again each time that it's woken.
    in_vain = Locks.is_granted.calls.filter(call => call.result == false)
    expect Set.of(in_vain.map(call => call.args.key.id)).size == in_vain.size
  })
}
