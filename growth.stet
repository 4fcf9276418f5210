// How a lock grows. Its growth is a second request, which has the same place in line as the lock,
// so neither blocks the other. Once that's granted, the lock absorbs it. The growth's *rivals* are
// the other requests that conflict with it.
//
// The order of two requests matters only if they conflict. So first the line is rearranged, in ways
// that change nobody's blockers, until the growth's rivals are behind the lock just if it holds
// them up. The ordinary rule then has the growth pass those, and wait for the rest.

part of lock_table

// The slot of each growing lock's growth, and of each growth's lock.
type Partners = Map<Owner, Owner>

// Puts a growth of the lock in line. Returns none if a lock in its way is waiting for this one, or
// if it would have to wait and may not.
pub fn LockTable.grow(
  edit self,
  lock: Ticket,
  take footprint: Footprint,
  may_wait: Bool,
) -> Ticket? {
  require @is_granted(lock), not @is_paired(lock)
  claim (result is none) == any slot: Owner {
    (old self).is_rival(slot, lock.slot, footprint)
      and if holds_up(old @requests, old @partners, lock.slot, slot) {
        not must_wait(old @requests, slot)
      } else {
        not may_wait
      }
  }

  claim if result is some(growth) {
    @has_growth(old self, lock.slot, growth, footprint)
  } else {
    @is_rearranged(old self)
  }

  // It passes the rivals that the lock holds up, and waits for the others.
  claim if result is some(growth) {
    every slot: Owner {
      is_rival = (old self).is_rival(slot, lock.slot, footprint)
      is_held_up = holds_up(old @requests, old @partners, lock.slot, slot)
      blocks(@requests, growth.slot, slot) == (is_rival and is_held_up)
        and blocks(@requests, slot, growth.slot) == (is_rival and not is_held_up)
    }
  }

  rivals = @rivals(lock.slot, footprint)
  if not may_wait and rivals.any(slot => @blockers[slot] == 0) { return none }

  @sort_out(lock.slot, rivals, footprint.first_byte())
  (ahead, passed) = @divide(rivals, lock.slot)
  prove every slot: Owner {
    is_rival = (old self).is_rival(slot, lock.slot, footprint)
    is_held_up = holds_up(old @requests, old @partners, lock.slot, slot)
    passed.has(slot) == (is_rival and is_held_up)
      and ahead.has(slot) == (is_rival and not is_held_up)
      and must_wait(@requests, slot) == must_wait(old @requests, slot)
  }

  prove ahead.is_empty() or ahead.has(ahead[0])
  if passed.any(slot => @blockers[slot] == 0) or not (may_wait or ahead.is_empty()) { return none }

  @add_growth(lock.slot, footprint, ahead, passed)
}

// Gives a granted growth's bytes to its lock, and ends the growth.
pub fn LockTable.absorb(edit self, lock: Ticket, growth: Ticket) {
  require @is_granted(lock), @is_granted(growth), @partners.get(lock.slot) == growth.slot
  claim @is_granted(lock) and not @is_paired(lock) and @requests.get(growth.slot) is none
  claim is_joined(
    @requests.spans(lock.slot),
    (old @requests).spans(lock.slot),
    (old @requests).spans(growth.slot),
  )

  // The other requests stay as they were, and none gets in.
  claim every slot: Owner {
    if slot != lock.slot and slot != growth.slot {
      @requests.get(slot) == (old @requests).get(slot)
        and must_wait(@requests, slot) == must_wait(old @requests, slot)
    }
  }

  gained = @requests.remove(growth.slot).footprint
  spec rest = @requests
  unpair(edit @partners, growth.slot)

  // A waiter's count changes only if both were in its way.
  @search.run(@requests.trees, gained.spans())
  proof trees_show_conflicts(rest, gained.spans())
  for index, slot in @search.found {
    invariant every each: Owner {
      count_at(@blockers, each)
        == count_at(old @blockers, each) - Int(
          @search.found[..index].has(each)
            and each != lock.slot
            and in_conflict(rest.spans(lock.slot), rest.spans(each))
        )
    }

    if slot != lock.slot
        and @requests.still_conflict(lock.slot, slot, gained.first_byte(), edit @hints) {
      @blockers[slot] -= 1
    }
  }

  @requests.strengthen(lock.slot, gained.spans())
  @search.enroll(lock.slot, true)
  proof line.absorbing_joins_counts(old @requests, rest, @requests, lock.slot, growth.slot)
}

// Whether it's a growing lock, or a growth.
pub fn LockTable.is_paired(self, ticket: Ticket) -> Bool { @partners.has(ticket.slot) }

// Lists the requests that conflict with a growth, apart from its lock.
fn LockTable.rivals(edit self, lock: Owner, footprint: Footprint) -> List<Owner> {
  claim identical(self, LockTable { ..old self, search: @search }) and is_distinct(result)
  claim every slot: Owner { result.has(slot) == @is_rival(slot, lock, footprint) }
  claim every slot in result { @search.has_met(slot) }

  proof trees_show_conflicts(@requests, footprint.spans())
  @search.run(@requests.trees, footprint.spans())
  @search.found.filter(slot => slot != lock)
}

// Leaves the rivals that the lock holds up behind it in line, and moves the others ahead of it.
fn LockTable.sort_out(edit self, lock: Owner, rivals: [Owner], near: Offset) {
  proved require @is_idle(lock) and every slot in rivals { @is_other(slot, lock) }
  claim @is_rearranged(old self) and identical(@search, old @search)
  claim every slot in rivals {
    @requests.arrival(slot) != @requests.arrival(lock)
      and (@requests.arrival(slot) > @requests.arrival(lock))
        == holds_up(old @requests, old @partners, lock, slot)
  }

  // One that conflicts with the lock itself is held up, and is behind it already.
  (_, behind) = @divide(rivals, lock)
  unsure = behind.filter(slot => not @requests.still_conflict(lock, slot, near, edit @hints))
  if unsure.is_empty() { return }

  prove every slot in rivals {
    if not unsure.has(slot) {
      holds_up(@requests, @partners, lock, slot) == behind.has(slot)
        and behind.has(slot) == (@requests.arrival(slot) > @requests.arrival(lock))
        and @requests.arrival(slot) != @requests.arrival(lock)
    }
  }

  chains = @follow_chains(unsure, lock, near)
  others = @not_held_up(chains, lock, near)
  proof others_wait_for_others(self, chains, lock)
  prove every slot in rivals {
    if holds_up(@requests, @partners, lock, slot) {
      not others.has(slot) and @requests.arrival(slot) > @requests.arrival(lock)
    } else {
      others.has(slot) or @requests.arrival(slot) < @requests.arrival(lock)
    }
  }

  @move_to_front(others)
}

// Returns those that are ahead of the lock in line, and then the rest.
fn LockTable.divide(self, slots: [Owner], lock: Owner) -> (List<Owner>, List<Owner>) {
  claim if is_distinct(slots) { is_distinct(result.0) and is_distinct(result.1) }
  claim every slot: Owner {
    is_ahead = @requests.arrival(slot) < @requests.arrival(lock)
    result.0.has(slot) == (slots.has(slot) and is_ahead)
      and result.1.has(slot) == (slots.has(slot) and not is_ahead)
  }

  arrival = @requests.at(lock).arrival
  var ahead = List<Owner>(), rest = List<Owner>()
  for index, slot in slots {
    invariant every each: Owner {
      ahead.has(each) == (slots[..index].has(each) and @requests.arrival(each) < arrival)
        and rest.has(each) == (slots[..index].has(each) and @requests.arrival(each) >= arrival)
    }

    if @requests.at(slot).arrival < arrival { ahead.push(slot) } else { rest.push(slot) }
  }

  (ahead, rest)
}

// Takes some requests in their order in line, along with their partners and their blockers.
fn LockTable.move_to_front(edit self, slots: [Owner]) {
  proved require is_earliest_first(@requests, slots) and every slot in slots {
    @requests.get(slot) is not none and every other: Owner {
      if @partners.get(slot) == other or blocks(@requests, other, slot) { slots.has(other) }
    }
  }

  claim @is_rearranged(old self) and identical(@search, old @search)
  claim every slot: Owner {
    if slots.has(slot) {
      @requests.arrival(slot) < old @first_arrival
    } else {
      @requests.arrival(slot) == (old @requests).arrival(slot)
    }
  }

  @first_arrival = @requests.move_before(slots, @first_arrival)
  proof line.same_blockers_same_counts(old @requests, @requests)
}

// Adds a growth at its lock's place, which is behind some of its rivals and ahead of the rest.
fn LockTable.add_growth(
  edit self,
  lock: Owner,
  take footprint: Footprint,
  ahead: [Owner],
  passed: [Owner],
) -> Ticket {
  proved require @is_idle(lock) and is_distinct(ahead) and is_distinct(passed)
  proved require every slot: Owner {
    is_rival = @is_rival(slot, lock, footprint)
    ahead.has(slot) == (is_rival and @requests.arrival(slot) < @requests.arrival(lock))
      and passed.has(slot) == (is_rival and @requests.arrival(slot) > @requests.arrival(lock))
      and if is_rival { @requests.arrival(slot) != @requests.arrival(lock) }
  }

  proved require every slot in ahead { @search.has_met(slot) }
  claim @has_growth(old self, lock, result, footprint)
  claim every slot: Owner {
    blocks(@requests, slot, result.slot) == ahead.has(slot)
      and blocks(@requests, result.slot, slot) == passed.has(slot)
  }

  for index, slot in passed {
    invariant every each: Owner {
      count_at(@blockers, each) == count_at(old @blockers, each) + Int(passed[..index].has(each))
    }

    @blockers[slot] += 1
  }

  arrival = @requests.at(lock).arrival
  growth = seat(edit @requests, edit @search, edit @blockers, footprint, arrival, ahead.size, true)
  prove every slot: Owner {
    blocks(@requests, slot, growth.slot) == ahead.has(slot)
      and blocks(@requests, growth.slot, slot) == passed.has(slot)
  }

  @partners[lock] = growth.slot
  @partners[growth.slot] = lock
  proof recount(old @requests, @requests, growth.slot)
  proof count_by_list(@requests, growth.slot, ahead)
  growth
}

fn unpair(edit partners: Partners, slot: Owner) {
  if partners.swap_remove(slot) is some(partner) { _ = partners.swap_remove(partner) }
}

// The claims above are written in these terms.

// Whether partners come in pairs, which have one place in line.
spec fn are_paired(all: Requests, partners: Partners) -> Bool {
  every slot: Owner {
    if partners.get(slot) is some(partner) {
      partner != slot
        and partners.get(partner) == slot
        and all.get(slot) is not none
        and all.arrival(slot) == all.arrival(partner)
    }
  }
}

// Whether nothing has changed but the order, and the same requests block each other.
spec fn LockTable.is_rearranged(self, before: LockTable) -> Bool {
  @requests.has_same_as(before.requests)
    and identical(@partners, before.partners)
    and every one: Owner, other: Owner {
      blocks(@requests, one, other) == blocks(before.requests, one, other)
    }
}

// Whether it's another request than the lock, and conflicts with the lock's growth.
spec fn LockTable.is_rival(self, slot: Owner, lock: Owner, footprint: Footprint) -> Bool {
  slot != lock and in_conflict(@requests.spans(slot), footprint.spans())
}

// Whether the lock has a new growth, with the whole footprint. Every other request, the lock among
// them, has the same bytes as before, and they block each other as they did.
spec fn LockTable.has_growth(
  self,
  before: LockTable,
  lock: Owner,
  growth: Ticket,
  footprint: Footprint,
) -> Bool {
  @requests.has(growth)
    and before.requests.get(growth.slot) is none
    and @requests.spans(growth.slot) == footprint.spans()
    and @partners.get(lock) == growth.slot
    and every slot: Owner {
      if slot != growth.slot {
        @requests.is_same_at(before.requests, slot) and every other: Owner {
          other == growth.slot
            or blocks(@requests, slot, other) == blocks(before.requests, slot, other)
        }
      }
    }
}
