// Shared and exclusive locks on the byte ranges of one buffer, for threads and tasks.
//
//     with rangelock.Locks = rangelock.new() {
//       cores.each(4, core => {
//         lock = rangelock.acquire([reading(0, 64), writing(4096, 8192)])
//         …
//         lock.unlock()
//       })
//     }

pub module

import tasks
import ./footprint { Footprint }
import ./lock_table { LockTable, Ticket }
import ./spans

pub type Offset = spans.Offset
pub type Range = spans.Range
pub type Mode = spans.Mode
pub type Span = spans.Span

// Asks to share the bytes from `start` up to `end` with other readers.
pub fn reading(start: Offset, end: Offset) -> Span {
  require start <= end

  spans.reading(start, end)
}

// Asks to be the only holder of the bytes from `start` up to `end`.
pub fn writing(start: Offset, end: Offset) -> Span {
  require start <= end

  spans.writing(start, end)
}

// Provide this once, around the call that starts the threads.
pub locked port Locks = BufferLocks

// Returns the locks of a buffer in which nothing is held.
pub fn new() -> BufferLocks uses tasks {
  BufferLocks { id: tasks.Notify.new(), table: LockTable() }
}

// What a request was granted. It's given up when it's dropped, however its block ends.
pub unique type Lock { key: Key } cleanup Locks.remove(key)

// Waits until no earlier request conflicts with any of the spans, and then holds them all.
//
// If `timeout` passes first, or the task is canceled, this fails and the request leaves the line.
//
// Careful: the caller's own locks count as earlier requests, and two threads that each hold one
// lock and ask for another can wait for each other forever. Ask for everything in one call.
pub fn acquire(wanted: [Span], timeout: Duration = forever) -> Lock fails tasks.CancelReason
    uses Locks, tasks {
  (key, signal) = Locks.enqueue(wanted)

  // This is built before the wait, so that its cleanup also withdraws a request that's abandoned.
  lock = Lock { key }
  if signal is some(granted) and not granted.wait_until(timeout, () => Locks.is_granted(key)) {
    fail tasks.cancel_reason() else :timed_out
  }

  lock
}

// Holds all of the spans if that takes no waiting. It never passes a conflicting request that
// waits.
pub fn try_acquire(wanted: [Span]) -> Lock? uses Locks {
  Lock { key: try Locks.grant_if_free(wanted) }
}

// Gives up everything that the lock holds, without waiting for the end of its block.
pub fn Lock.unlock(take self) uses Locks { _ = take self }

// Gives up the bytes from `start` up to `end`, and keeps the rest. It ignores any that aren't held.
pub fn Lock.release(edit self, start: Offset, end: Offset) uses Locks {
  require start <= end

  Locks.release(@key, Range { start, end })
}

// Gives up everything but the bytes from `start` up to `end`. It never gains any.
pub fn Lock.shrink_to(edit self, start: Offset, end: Offset) uses Locks {
  require start <= end

  @release(0, start)
  @release(end, Int.max_value())
}

// Turns the bytes from `start` up to `end` from exclusive to shared, with no moment in between at
// which a writer could get them. It ignores any that aren't held, or are shared already.
pub fn Lock.downgrade(edit self, start: Offset, end: Offset) uses Locks {
  require start <= end

  Locks.downgrade(@key, Range { start, end })
}

// Moves whatever is held from `start` up to `end` to a lock of its own, so that the two can be
// given up separately. Nobody else can get those bytes in between.
pub fn Lock.split_off(edit self, start: Offset, end: Offset) -> Lock uses Locks {
  require start <= end

  Lock { key: Locks.split_off(@key, Range { start, end }) }
}

// Returns what the lock holds, in order, with ranges that touch in the same mode joined.
pub fn Lock.held(self) -> List<Span> uses Locks { Locks.held(@key) }

// The state behind `Locks`. Its methods run one at a time, and none of them waits.
pub port type BufferLocks {
  id: tasks.Notify,  // Nothing waits on this. It's here because no two are equal.
  table: LockTable,
  // One for each slot, so that a grant wakes just its own thread.
  signals: List<tasks.Notify> = [],
}

// Names a request and its buffer.
pub type Key { buffer: tasks.Notify, ticket: Ticket }

// If the request has to wait, this also returns what will be woken when it's granted.
internal fn BufferLocks.enqueue(edit self, wanted: [Span]) -> (Key, tasks.Notify?) uses tasks {
  ticket = @table.enqueue(Footprint(wanted))
  key = Key { buffer: @id, ticket }
  if @table.is_granted(ticket) { return (key, none) }

  while @signals.size <= ticket.slot { @signals.push(tasks.Notify.new()) }
  (key, @signals[ticket.slot])
}

internal fn BufferLocks.grant_if_free(edit self, wanted: [Span]) -> Key? {
  Key { buffer: @id, ticket: try @table.grant_if_free(Footprint(wanted)) }
}

internal fn BufferLocks.is_granted(self, key: Key) -> Bool { @table.is_granted(@ticket(key)) }

internal fn BufferLocks.remove(edit self, key: Key) uses tasks {
  @table.remove(@ticket(key), slot => @signals[slot].wake_all())
}

internal fn BufferLocks.release(edit self, key: Key, range: Range) uses tasks {
  @table.weaken(@ticket(key), range, :release, slot => @signals[slot].wake_all())
}

internal fn BufferLocks.downgrade(edit self, key: Key, range: Range) uses tasks {
  @table.weaken(@ticket(key), range, :downgrade, slot => @signals[slot].wake_all())
}

internal fn BufferLocks.split_off(edit self, key: Key, range: Range) -> Key {
  Key { buffer: @id, ticket: @table.split_off(@ticket(key), range) }
}

internal fn BufferLocks.held(self, key: Key) -> List<Span> { @table.held(@ticket(key)).spans() }

// Another buffer's ticket could name a request here, and release bytes that someone is writing.
fn BufferLocks.ticket(self, key: Key) -> Ticket {
  if key.buffer != @id { panic("a Lock was used under the Locks of another buffer") }
  key.ticket
}
