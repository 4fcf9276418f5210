// How a lock grows. Its growth is a second request, which has the same place in line as the lock,
// so neither blocks the other. Once that's granted, the lock absorbs it.
//
// The order of two requests matters only if they conflict. So first the line is rearranged, in ways
// that change nobody's blockers, until the growth's rivals are behind the lock just if it holds
// them up. The ordinary rule then has the growth pass those, and wait for the rest.

part of lock_table

// The slot of each growing lock's growth, and of each growth's lock.
type Partners = Map<Owner, Owner>

// Puts a growth of the lock in line. Returns none if a lock in its way is waiting for this one, or
// if it would have to wait and may not.
pub fn LockTable.grow(
  edit self,
  lock: Ticket,
  take footprint: Footprint,
  may_wait: Bool,
) -> Ticket? {
  require @is_granted(lock), not @is_paired(lock)

  @search.run(@requests.trees, footprint.spans())
  rivals = @search.found.filter(slot => slot != lock.slot)
  if not may_wait and rivals.any(slot => @blockers[slot] == 0) { return none }

  @sort_out(lock.slot, rivals, start_of(footprint))
  arrival = @requests.at(lock.slot).arrival
  ahead = rivals.filter(slot => @requests.at(slot).arrival < arrival)
  passed = rivals.filter(slot => @requests.at(slot).arrival > arrival)
  if passed.any(slot => @blockers[slot] == 0) or not (may_wait or ahead.is_empty()) { return none }

  @add_growth(lock.slot, footprint, ahead, passed)
}

// Gives a granted growth's bytes to its lock, and ends the growth. That lets nobody in.
pub fn LockTable.absorb(edit self, lock: Ticket, growth: Ticket) {
  require @is_granted(lock), @is_granted(growth), @partners.get(lock.slot) == growth.slot

  gained = @requests.remove(growth.slot).footprint
  unpair(edit @partners, growth.slot)

  // A waiter's count changes only if both were in its way.
  @search.run(@requests.trees, gained.spans())
  for slot in @search.found {
    if slot != lock.slot and @requests.conflict(lock.slot, slot, start_of(gained)) {
      @blockers[slot] -= 1
    }
  }

  @requests.strengthen(lock.slot, gained.spans())
  @search.enroll(lock.slot, true)
}

// Whether it's a growing lock, or a growth.
pub fn LockTable.is_paired(self, ticket: Ticket) -> Bool { @partners.has(ticket.slot) }

// Leaves the rivals that the lock holds up behind it in line, and moves the others ahead of it.
fn LockTable.sort_out(edit self, lock: Owner, rivals: [Owner], near: Offset) {
  unsure = rivals.filter(slot => {
    @requests.at(slot).arrival >= @requests.at(lock).arrival
      and not @requests.conflict(lock, slot, near)
  })

  if unsure.is_empty() { return }

  @move_to_front(@not_held_up(@follow_chains(unsure, lock, near), lock, near))
}

// Takes some requests in their order in line, along with everything that they wait for.
fn LockTable.move_to_front(edit self, slots: [Owner]) {
  var previous: Int? = none
  for slot in reverse slots {
    arrival = @requests.at(slot).arrival
    if previous != arrival { @first_arrival -= 1 }
    previous = arrival
    @requests.move(slot, @first_arrival)
  }
}

// Adds a growth at its lock's place, which is behind some of its rivals and ahead of the rest.
fn LockTable.add_growth(
  edit self,
  lock: Owner,
  take footprint: Footprint,
  ahead: [Owner],
  passed: [Owner],
) -> Ticket {
  for slot in passed { @blockers[slot] += 1 }

  growth = @requests.add(footprint, @requests.at(lock).arrival)
  @search.enroll(growth.slot, true)
  @blockers.grow_to(growth.slot + 1, 0)
  @blockers[growth.slot] = ahead.size
  @partners[lock] = growth.slot
  @partners[growth.slot] = lock
  growth
}

fn unpair(edit partners: Partners, slot: Owner) {
  if partners.swap_remove(slot) is some(partner) { _ = partners.swap_remove(partner) }
}

fn start_of(footprint: Footprint) -> Offset { footprint.spans().first()?.range.start else 0 }

// The claims above are written in these terms.

// Whether partners come in pairs, which have one place in line.
spec fn are_paired(all: Requests, partners: Partners) -> Bool {
  every slot: Owner {
    if partners.get(slot) is some(partner) {
      partner != slot
        and partners.get(partner) == slot
        and all.get(slot) is not none
        and all.arrival(slot) == all.arrival(partner)
    }
  }
}
