// Decides who holds what and who waits. Nothing here waits or wakes a thread.
//
// Every request's spans are in the trees, whether it's granted or not. A request counts the earlier
// ones that conflict with it, and is granted when that count is 0. No request ever grows, so a
// count never rises from 0, and whatever conflicts with a holder is a later request that waits.

import ./footprint { Footprint, Weakening }
import ./interval_tree { Owner }
import ./requests { Requests, Ticket }
import ./search { Search }
import ./spans { Range }

pub type LockTable {
  requests: Requests,
  blockers: List<Size> = [],  // The count for each request's slot.
  last_arrival: Int = 0,
  search: Search,
}

pub fn LockTable.new() -> LockTable { LockTable { requests: Requests(), search: Search() } }

// Puts a request at the back of the line. It's granted at once if nothing conflicts with it.
pub fn LockTable.enqueue(edit self, take footprint: Footprint) -> Ticket {
  @search.run(@requests.trees, footprint.spans())
  @add(footprint, @search.found.size)
}

// Grants a request if it wouldn't have to wait, and otherwise changes nothing.
pub fn LockTable.grant_if_free(edit self, take footprint: Footprint) -> Ticket? {
  if footprint.spans().any(span => @requests.trees.has_conflict(span)) { return none }

  @add(footprint, 0)
}

fn LockTable.add(edit self, take footprint: Footprint, blockers: Size) -> Ticket {
  @last_arrival += 1
  ticket = @requests.add(footprint, @last_arrival)
  @search.enroll(ticket.slot, false)
  @blockers.grow_to(ticket.slot + 1, 0)
  @blockers[ticket.slot] = blockers
  ticket
}

pub fn LockTable.is_granted(self, ticket: Ticket) -> Bool {
  @requests.has(ticket) and @blockers[ticket.slot] == 0
}

// Ends a request, whether it holds or waits, and returns the slots of those that this lets in. It
// does nothing if the request has already ended.
pub fn LockTable.remove(edit self, ticket: Ticket) -> List<Owner> {
  if not @requests.has(ticket) { return [] }

  removed = @requests.remove(ticket.slot)
  @blockers[ticket.slot] = 0
  if not @search.has_met(ticket.slot) { return [] }

  var granted = List<Owner>()
  @search.run(@requests.trees, removed.footprint.spans())
  for slot in @search.found {
    if @requests.at(slot).arrival > removed.arrival { unblock(edit @blockers, slot, edit granted) }
  }

  granted
}

// Releases or downgrades whichever bytes of `range` a granted request holds, and returns the slots
// of those that this lets in.
pub fn LockTable.weaken(edit self, ticket: Ticket, range: Range, how: Weakening) -> List<Owner> {
  require @is_granted(ticket)

  change = @requests.weaken(ticket.slot, range, how)
  if not @search.has_met(ticket.slot) { return [] }

  // Only a waiter that conflicted with the affected bytes can have stopped conflicting.
  affected = Footprint(change.removed).within(range)
  var granted = List<Owner>()
  @search.run(@requests.trees, affected.spans())
  for slot in @search.found {
    if slot != ticket.slot and not @requests.conflict(ticket.slot, slot) {
      unblock(edit @blockers, slot, edit granted)
    }
  }

  granted
}

// Moves whichever bytes of `range` a granted request holds to a new one, which is granted too.
pub fn LockTable.split_off(edit self, ticket: Ticket, range: Range) -> Ticket {
  require @is_granted(ticket)

  moved = @held(ticket).within(range)
  _ = @requests.weaken(ticket.slot, range, :release)

  // A waiter's count changes only if both parts are in its way.
  @search.run(@requests.trees, moved.spans())
  for slot in @search.found {
    if @requests.conflict(ticket.slot, slot) { @blockers[slot] += 1 }
  }

  part = @requests.add(moved, @requests.at(ticket.slot).arrival)
  @search.enroll(part.slot, true)
  @blockers.grow_to(part.slot + 1, 0)
  part
}

pub fn LockTable.held(self, ticket: Ticket) -> read Footprint {
  require @is_granted(ticket)

  @requests.at(ticket.slot).footprint
}

fn unblock(edit blockers: List<Size>, slot: Owner, edit granted: List<Owner>) {
  blockers[slot] -= 1
  if blockers[slot] == 0 { granted.push(slot) }
}
