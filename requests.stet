// The requests in a lock table, whether they hold or wait, and the trees that index their spans.

import ./footprint { Footprint, Replacement, Weakening }
import ./interval_tree { Owner }
import ./span_trees { SpanTrees }
import ./spans { Range }

// Names a request. Slots are reused, but serial numbers aren't.
pub type Ticket { pub readonly slot: Owner, serial: Int }

pub type Request {
  serial: Int,
  pub readonly arrival: Int,  // Its place in line. A part that's split off keeps that of the whole.
  pub readonly footprint: Footprint,
}

pub type Requests {
  pub readonly trees: SpanTrees,
  slots: List<Request?> = [],
  vacant: List<Owner> = [],
  last_serial: Int = 0,
}

pub fn Requests.new() -> Requests { Requests { trees: SpanTrees() } }

pub fn Requests.has(self, ticket: Ticket) -> Bool {
  @slots.get(ticket.slot) is some(some(request)) and request.serial == ticket.serial
}

pub fn Requests.at(self, slot: Owner) -> read Request {
  @slots[slot] else panic("a slot that's in use has a request")
}

pub fn Requests.conflict(self, one: Owner, other: Owner) -> Bool {
  @at(one).footprint.conflicts_with(@at(other).footprint)
}

pub fn Requests.is_empty(self) -> Bool { @vacant.size == @slots.size }

pub fn Requests.add(edit self, take footprint: Footprint, arrival: Int) -> Ticket {
  slot = @vacant.pop() else {
    @slots.push(none)
    Owner(@slots.size - 1)
  }

  @last_serial += 1
  @trees.insert(footprint.spans(), slot)
  @slots[slot] = Request { serial: @last_serial, arrival, footprint }
  Ticket { slot, serial: @last_serial }
}

pub fn Requests.remove(edit self, slot: Owner) -> Request {
  removed = @slots[slot].take() else panic("a slot that's in use has a request")
  @vacant.push(slot)
  @trees.remove(removed.footprint.spans(), slot)
  removed
}

pub fn Requests.weaken(edit self, slot: Owner, range: Range, how: Weakening) -> Replacement {
  edit request = @slots[slot] else panic("a slot that's in use has a request")
  change = request.footprint.weaken(range, how)
  @trees.remove(change.removed, slot)
  @trees.insert(change.added, slot)
  change
}
