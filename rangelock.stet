// Shared and exclusive locks on the byte ranges of one buffer, for threads and tasks.
//
//     with rangelock.Locks = rangelock.new() {
//       cores.each(4, core => {
//         lock = rangelock.acquire([reading(0, 64), writing(4096, 8192)])
//         …
//         lock.unlock()
//       })
//     }

pub module

part shard, steps

import tasks
import ./arbiter { Arbiter, Stranger }
import ./fence { Fence }
import ./footprint { Footprint, Weakening }
import ./recent { Edit, State }
import ./spans { has_byte, is_in, no_bytes }
import ./stripe { Refusal, Stripe }
import ./striping {
  RequestId, Spread, StripeNumber, StripeSet, central, pieces_of, first_piece, home_of,
  is_one_piece, is_wide, stripe_count, stripe_of,
}

// Most locks are held for less time than a sleep takes, so a request tries this often before it
// joins the line.
const max_tries = 3

pub type Offset = spans.Offset
pub type Range = spans.Range
pub type Mode = spans.Mode
pub type Span = spans.Span

// Asks to share the bytes from `start` up to `end` with other readers.
pub fn reading(start: Offset, end: Offset) -> Span {
  require start <= end

  spans.reading(start, end)
}

// Asks to be the only holder of the bytes from `start` up to `end`.
pub fn writing(start: Offset, end: Offset) -> Span {
  require start <= end

  spans.writing(start, end)
}

// Provide this once, around the call that starts the threads.
pub locked port Locks = Shard

// The state behind `Locks`. It can't be copied.
pub type BufferLocks = List<Shard>

// Returns the locks of a buffer in which nothing is held.
pub fn new() -> BufferLocks uses tasks { new_shards() }

// What a request was granted. It's given up when it's dropped, however its block ends.
pub unique type Lock { key: Key } cleanup end_request(key)

// A growth was refused, since a lock that holds bytes in its way is waiting for this one.
pub data Deadlock {}

// Waits until no earlier request conflicts with any of the spans, and then holds them all.
//
// If `timeout` passes first, or the task is canceled, this fails and the request leaves the line.
//
// Careful: the caller's own locks count as earlier requests, and two threads that each hold one
// lock and ask for another can wait for each other forever. Ask for everything in one call, or
// `grow` the first lock.
pub fn acquire(wanted: [Span], timeout: Duration = forever) -> Lock fails tasks.CancelReason
    uses Locks, tasks {
  for _ in 0..max_tries {
    return claim_pieces(wanted) catch why {
      if why is :busy { continue } else { break }
    }
  }

  // The lock exists before the wait, so that its cleanup also withdraws a request that's abandoned.
  (lock, decision) = arbitrate(wanted, true)
  wait_for_grant(lock.key, decision, timeout)
  lock
}

// Holds all of the spans if that takes no waiting. It never passes a conflicting request that
// waits.
pub fn try_acquire(wanted: [Span]) -> Lock? uses Locks {
  claim_pieces(wanted) catch _ {
    if is_surely_blocked(wanted) { return none }

    (lock, decision) = arbitrate(wanted, false)
    if decision is :refused { return none }
    lock
  }
}

// Holds whichever of the span's bytes are free, and skips the rest. It never waits, and `held`
// lists what it got, which may be nothing.
//
// A byte is free if `try_acquire` would grant it alone. So this also skips those that a conflicting
// request is waiting for.
pub fn acquire_free(wanted: Span) -> Lock uses Locks {
  claim_pieces([wanted]) catch _ { arbitrate_free_part(wanted) }
}

// Adds all of the spans to the lock, which keeps what it holds meanwhile. Each byte then has the
// stronger of its old and asked modes.
//
// It waits as `acquire` does, but never for this lock, or for a request that this lock holds up.
// It fails at once with `Deadlock` if a lock in its way is waiting for this one. Asking again won't
// help while both are held, so unlock and start over. After any failure, the lock is as it was.
pub fn Lock.grow(edit self, wanted: [Span], timeout: Duration = forever)
    fails Deadlock | tasks.CancelReason uses Locks, tasks {
  hand_over(@key)
  (growth, decision) = arbitrate(wanted, true, @key)
  if decision is :refused { fail Deadlock {} }

  wait_for_grant(growth.key, decision, timeout)
  absorb(edit self, growth)
}

// Grows the lock if `grow` would do so at once. Otherwise it returns false, and changes nothing.
pub fn Lock.try_grow(edit self, wanted: [Span]) -> Bool uses Locks {
  // Only this call can end before any shard has seen its key, since the stripes may refuse it. The
  // lock of another buffer would then just look blocked.
  Locks.check_buffer(uncontended, @key)
  hand_over(@key)  // After this, the stripes don't take the lock itself for a holder in its way.
  if is_surely_blocked(wanted) { return false }

  (growth, decision) = arbitrate(wanted, false, @key)
  if decision is :refused { return false }

  absorb(edit self, growth)
  true
}

// Gives up everything that the lock holds, without waiting for the end of its block.
pub fn Lock.unlock(take self) uses Locks { _ = take self }

// Gives up the bytes from `start` up to `end`, and keeps the rest. It ignores any that aren't held.
pub fn Lock.release(edit self, start: Offset, end: Offset) uses Locks {
  require start <= end

  weaken(@key, Range { start, end }, :release)
}

// Gives up everything but the bytes from `start` up to `end`. It never gains any.
pub fn Lock.shrink_to(edit self, start: Offset, end: Offset) uses Locks {
  require start <= end

  shrink(@key, Range { start, end })
}

// Turns the bytes from `start` up to `end` from exclusive to shared, with no moment in between at
// which a writer could get them. It ignores any that aren't held, or are shared already.
pub fn Lock.downgrade(edit self, start: Offset, end: Offset) uses Locks {
  require start <= end

  weaken(@key, Range { start, end }, :downgrade)
}

// Moves whatever is held from `start` up to `end` to a lock of its own, so that the two can be
// given up separately. Nobody else can get those bytes in between.
pub fn Lock.split_off(edit self, start: Offset, end: Offset) -> Lock uses Locks {
  require start <= end

  split(@key, Range { start, end })
}

// Returns what the lock holds, in order, with ranges that touch in the same mode joined.
pub fn Lock.held(self) -> List<Span> uses Locks { held_spans(@key) }
