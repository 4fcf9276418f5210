// What the tests in this folder share. steps.tests uses some of it too.

import rangelock { Lock, Span, acquire, try_acquire, writing }
import sim
import tasks

pub fn is_free(wanted: [Span]) -> Bool { try_acquire(wanted) is not none }

pub fn is_all_free() -> Bool { is_free([writing(0, Int.max_value())]) }

// Counts the seconds since a test began.
pub type Timer { start: MonotonicTime }

pub fn Timer.new() -> Timer {
  sim.set_max_delay(0ms)
  Timer { start: Clock.monotonic() }
}

pub fn Timer.now(self) -> Int { (Clock.monotonic() - @start).seconds() }

pub fn Timer.wait_for(self, second: Int) {
  _ = tasks.sleep(@start + 1s * second - Clock.monotonic())
}

// Asks at one second, holds the spans for 10 s, and returns the second at which it got them.
pub fn Timer.hold(self, second: Int, wanted: [Span]) -> Int {
  @wait_for(second)
  _lock = acquire(wanted)
  granted_at = @now()
  @wait_for(granted_at + 10)
  granted_at
}

// Keeps locks in a shared type, and makes the calls that don't wait from its methods.
pub data Session { locks: List<Lock> = [] }

pub shared port Sessions = Session { try_acquire, acquire_free, try_grow, release, close }

pub fn Session.try_acquire(edit self, wanted: [Span]) {
  @locks.push(try_acquire(wanted) else return)
}

pub fn Session.acquire_free(edit self, wanted: Span) { @locks.push(rangelock.acquire_free(wanted)) }

pub fn Session.try_grow(edit self, wanted: [Span]) -> Bool { @locks[0].try_grow(wanted) }

pub fn Session.release(edit self, start: Int, end: Int) { @locks[0].release(start, end) }

pub fn Session.close(edit self) { @locks.clear() }
