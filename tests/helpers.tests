// What the tests in this folder share.

import rangelock { Span, acquire, try_acquire, writing }
import sim
import tasks

pub fn is_free(wanted: [Span]) -> Bool { try_acquire(wanted) is not none }

pub fn is_all_free() -> Bool { is_free([writing(0, Int.max_value())]) }

// Counts the seconds since a test began.
pub type Timer { start: MonotonicTime }

pub fn Timer.new() -> Timer {
  sim.set_max_delay(0ms)
  Timer { start: Clock.monotonic() }
}

pub fn Timer.now(self) -> Int { (Clock.monotonic() - @start).seconds() }

pub fn Timer.wait_for(self, second: Int) {
  _ = tasks.sleep(@start + 1s * second - Clock.monotonic())
}

// Asks at one second, holds the spans for 10 s, and returns the second at which it got them.
pub fn Timer.hold(self, second: Int, wanted: [Span]) -> Int {
  @wait_for(second)
  _lock = acquire(wanted)
  granted_at = @now()
  @wait_for(granted_at + 10)
  granted_at
}
