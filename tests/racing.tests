// Threads on several cores, in whatever order the simulation runs them.

import cores
import rangelock { Deadlock, Locks, Mode, Span, acquire, writing }
import tasks
import ../model { clash }
import ../samples { SmallRange, SmallSpan, byte_modes }
import ./helpers { is_all_free }

with Locks = rangelock.new()

// Keeps its own record of who is using which bytes.
type Referee { users: Map<Int, List<Mode?>> = Map() }

locked port Watching = Referee { enter, leave }

fn Referee.enter(edit self, user: Int, bytes: [Mode?]) {
  expect not @users.any((other, theirs) => other != user and clash(bytes, theirs))
  @users[user] = copy bytes
}

fn Referee.leave(edit self, user: Int) { _ = @users.swap_remove(user) }

data Job { wanted: [SmallSpan; 2], is_patient: Bool, downgraded: SmallRange, moved: SmallRange }

test "on several cores, no writer has company and nobody is left waiting" (jobs: [Job; 4])
    with Watching = Referee {} {
  simulate(only: [], () => cores.each(jobs.size, core => {
    job = jobs[core]
    wanted = job.wanted.map(SmallSpan.span)

    // An impatient job's time runs out just as the job ahead of it finishes.
    var lock = acquire(wanted, if job.is_patient { forever } else { 15ms }) catch why {
      expect why is :timed_out and not job.is_patient
      return
    }

    Watching.enter(core, byte_modes(wanted))
    _ = tasks.sleep(5ms)

    Watching.leave(core)
    lock.downgrade(job.downgraded.range().start, job.downgraded.range().end)
    moved = lock.split_off(job.moved.range().start, job.moved.range().end)
    Watching.enter(core, byte_modes(lock.held() + moved.held()))
    _ = tasks.sleep(5ms)

    Watching.enter(core, byte_modes(moved.held()))
    lock.unlock()
    _ = tasks.sleep(5ms)
    Watching.leave(core)
  }))

  expect is_all_free()
}

data Growing { held: SmallSpan, growths: [(SmallSpan, Bool); 2] }

test "on several cores, growing locks keep their bytes and never deadlock" (jobs: [Growing; 4])
    with Watching = Referee {} {
  simulate(only: [], () => cores.each(jobs.size, core => {
    var held: List<Span> = [jobs[core].held.span()], lock = acquire(held)
    Watching.enter(core, byte_modes(held))
    for (wanted, is_patient) in jobs[core].growths {
      _ = tasks.sleep(5ms)
      {
        lock.grow([wanted.span()], if is_patient { forever } else { 5ms })
        held.push(wanted.span())
      } catch why {
        expect why is Deadlock(_) or not is_patient
      }

      expect byte_modes(lock.held()) == byte_modes(held)
      Watching.enter(core, byte_modes(held))
    }

    Watching.leave(core)
  }))

  expect is_all_free()
}

test "on several cores, no thread is woken before it can proceed" (modes: [[Mode; 4]; 3]) {
  simulate(only: [], () => {
    // Wide requests go straight to the line.
    cores.each(
      modes.size,
      core => for mode in modes[core] { _lock = acquire([Span { ..writing(0, 1 << 30), mode }]) },
    )

    // A waiter looks once before it sleeps, and again each time that it's woken.
    in_vain = Locks.is_granted.calls.filter(call => call.result == false)
    expect Set.of(in_vain.map(call => call.args.id)).size == in_vain.size
  })
}
