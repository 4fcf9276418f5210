// Decides who holds what and who waits. Nothing here waits or wakes a thread.
//
// Every request's spans are in the trees, whether it's granted or not. A request counts the earlier
// ones that conflict with it, and is granted when that count is 0. No request ever grows, so a
// count never rises from 0, and whatever conflicts with a holder is a later request that waits.

import ./footprint { Footprint, Weakening }
import ./interval_tree { Owner }
import ./search { Search }
import ./span_trees { SpanTrees }
import ./spans { Range }

// Names a request. Slots are reused, but serial numbers aren't.
pub type Ticket { pub readonly slot: Owner, serial: Int }

type Request {
  serial: Int,
  arrival: Int,  // Its place in line. A part that's split off keeps the place of the whole.
  footprint: Footprint,
  blockers: Size = 0,
}

pub type LockTable {
  trees: SpanTrees,
  requests: List<Request?> = [],
  vacant: List<Owner> = [],
  last_serial: Int = 0,
  last_arrival: Int = 0,
  search: Search,
}

pub fn LockTable.new() -> LockTable { LockTable { trees: SpanTrees(), search: Search() } }

// Puts a request at the back of the line. It's granted at once if nothing conflicts with it.
pub fn LockTable.enqueue(edit self, take footprint: Footprint) -> Ticket {
  @search.run(@trees, footprint.spans())
  @last_arrival += 1
  @add(footprint, @last_arrival, @search.found.size)
}

// Grants a request if it wouldn't have to wait, and otherwise changes nothing.
pub fn LockTable.grant_if_free(edit self, take footprint: Footprint) -> Ticket? {
  if footprint.spans().any(span => @trees.has_conflict(span)) { return none }

  @last_arrival += 1
  @add(footprint, @last_arrival, 0)
}

pub fn LockTable.is_granted(self, ticket: Ticket) -> Bool {
  @has(ticket) and @request(ticket.slot).blockers == 0
}

// Ends a request, whether it holds or waits, and calls `on_grant` for each one that this lets in.
// It does nothing if the request has already ended.
pub fn LockTable.remove(edit self, ticket: Ticket, on_grant: fn(Owner)) {
  if not @has(ticket) { return }

  removed = @requests[ticket.slot].take() else panic("`has` found the request")
  @vacant.push(ticket.slot)
  @trees.remove(removed.footprint.spans(), ticket.slot)

  // Whoever waits for a request has met it in a search.
  if not @search.has_met(ticket.slot) { return }

  @search.run(@trees, removed.footprint.spans())
  for index in 0..@search.found.size {
    slot = @search.found[index]
    if @request(slot).arrival > removed.arrival { @unblock(slot, on_grant) }
  }
}

// Releases or downgrades whichever bytes of `range` a granted request holds.
pub fn LockTable.weaken(
  edit self,
  ticket: Ticket,
  range: Range,
  how: Weakening,
  on_grant: fn(Owner),
) {
  require @is_granted(ticket)

  change = @request(ticket.slot).footprint.weaken(range, how)
  @trees.remove(change.removed, ticket.slot)
  @trees.insert(change.added, ticket.slot)

  if not @search.has_met(ticket.slot) { return }

  // Only a waiter that conflicted with the affected bytes can have stopped conflicting.
  @search.run(@trees, Footprint(change.removed).within(range).spans())
  for index in 0..@search.found.size {
    slot = @search.found[index]
    if slot == ticket.slot { continue }
    if not @held(ticket).conflicts_with(@request(slot).footprint) { @unblock(slot, on_grant) }
  }
}

// Moves whichever bytes of `range` a granted request holds to a new one, which is granted too.
pub fn LockTable.split_off(edit self, ticket: Ticket, range: Range) -> Ticket {
  require @is_granted(ticket)

  // The part's waiters count it before the whole lets go, so none of them gets in between.
  moved = @held(ticket).within(range)
  @search.run(@trees, moved.spans())
  for index in 0..@search.found.size {
    slot = @search.found[index]
    if slot != ticket.slot { @request(slot).blockers += 1 }
  }

  @weaken(ticket, range, :release, _ => panic("a split frees no bytes"))
  part = @add(moved, @request(ticket.slot).arrival, 0)
  @search.enroll(part.slot, true)
  part
}

pub fn LockTable.held(self, ticket: Ticket) -> read Footprint {
  require @is_granted(ticket)

  @request(ticket.slot).footprint
}

fn LockTable.has(self, ticket: Ticket) -> Bool { @requests[ticket.slot]?.serial == ticket.serial }

fn LockTable.request(self, slot: Owner) -> edit Request {
  @requests[slot] else panic("a slot that's in use has a request")
}

fn LockTable.add(edit self, take footprint: Footprint, arrival: Int, blockers: Size) -> Ticket {
  slot = @vacant.pop() else {
    @requests.push(none)
    Owner(@requests.size - 1)
  }

  @last_serial += 1
  @search.enroll(slot, false)
  @trees.insert(footprint.spans(), slot)
  @requests[slot] = Request { serial: @last_serial, arrival, footprint, blockers }
  Ticket { slot, serial: @last_serial }
}

fn LockTable.unblock(edit self, slot: Owner, on_grant: fn(Owner)) {
  edit waiter = @request(slot)
  waiter.blockers -= 1
  if waiter.blockers == 0 { on_grant(slot) }
}
