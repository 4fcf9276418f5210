// Decides who holds what and who waits. Nothing here waits or wakes a thread.
//
// Every request's spans are in the trees, whether it's granted or not. A request counts the earlier
// ones that conflict with it, and is granted when that count is 0. A count never rises from 0, and
// whatever conflicts with a holder is its own growth, or a later request that waits.

part chains, growth

import ./coverage { Coverage }
import ./footprint { Footprint, Weakening, is_joined }
import ./interval_tree { Item, Owner, is_distinct }
import ./line { blocker_count, blocks, count_by_list, must_wait, recount }
import ./requests {
  Hints, Requests, Ticket, is_busy, is_earliest_first, trees_show_busy, trees_show_conflicts,
}
import ./search { Search }
import ./span_trees { SpanTrees, any_in_way_by_bytes, in_way_by_bytes, lists }
import ./spans { Mode, Offset, Range, Span, has_at_least, has_byte, in_conflict, is_in }

pub type LockTable {
  pub readonly requests: Requests,
  blockers: List<Size> = [],  // The count for each request's slot.
  first_arrival: Int = 0,
  last_arrival: Int = 0,
  search: Search,
  hints: Hints = Map(),
  partners: Partners = Map(),
}
  claim every slot: Owner { @requests.get(slot) is none or slot < @blockers.size }
  // Each count is the number of earlier requests that conflict.
  claim every slot: Owner { count_at(@blockers, slot) == blocker_count(@requests, slot) }
  // A growth has the same place in line as its lock.
  claim are_paired(@requests, @partners)
  // Of any other two requests that conflict, one came first.
  claim every one: Owner, other: Owner {
    if one != other and in_conflict(@requests.spans(one), @requests.spans(other)) {
      @requests.arrival(one) != @requests.arrival(other) or @partners.get(one) == other
    }
  }
  // A request that no search has met blocks nobody.
  claim every earlier: Owner, later: Owner {
    if blocks(@requests, earlier, later) { @search.has_met(earlier) }
  }
  claim @last_arrival >= 0 and every slot: Owner { @requests.arrival(slot) <= @last_arrival }
  claim @first_arrival <= 0 and every slot: Owner { @first_arrival <= @requests.arrival(slot) }
  // No call takes a grant back.
  claim every pub method {
    every slot: Owner {
      if (old @requests).get(slot) is not none and must_wait(@requests, slot) {
        must_wait(old @requests, slot)
      }
    }
  }

// No byte has a writer together with another holder. A lock and its own growth are one holder.
pub proof fn writers_are_alone(
  table: LockTable,
  writer: Ticket,
  other: Ticket,
  byte: Int,
  mode: Mode,
) {
  require writer != other, table.is_granted(writer), table.is_granted(other)
  require table.partners.get(writer.slot) != other.slot
  claim not (has_byte(table.held(writer).spans(), byte, :exclusive)
    and has_byte(table.held(other).spans(), byte, mode))

  line.conflict_by_bytes(table.requests.spans(writer.slot), table.requests.spans(other.slot))
}

// There's no deadlock: whoever waits is held up by some lock that waits for nothing.
pub proof fn every_wait_can_end(table: LockTable, slot: Owner) {
  decreases table.requests.arrival(slot) - table.first_arrival
  claim table.is_running(slot) or any lock: Owner {
    table.is_running(lock) and holds_up(table.requests, table.partners, lock, slot)
  }

  prove every ahead: Owner {
    if waits_for(table.requests, table.partners, slot, ahead) {
      any lock: Owner {
        table.is_running(lock) and holds_up(table.requests, table.partners, lock, slot)
      }
    }
  } by {
    every_wait_can_end(table, ahead)
  }
}

pub fn LockTable.new() -> LockTable { LockTable { requests: Requests(), search: Search() } }

// Puts a request at the back of the line. It's granted at once if nothing conflicts with it.
pub fn LockTable.enqueue(edit self, take footprint: Footprint) -> Ticket {
  claim is_last_in_line(result, footprint, old @requests, @requests)

  proof trees_show_conflicts(@requests, footprint.spans())
  @search.run(@requests.trees, footprint.spans())
  @add(footprint, @search.found.size, proof_only(@search.found))
}

// Grants a request if it wouldn't have to wait, and otherwise changes nothing.
pub fn LockTable.grant_if_free(edit self, take footprint: Footprint) -> Ticket? {
  claim (result is none)
    == any slot: Owner { in_conflict((old @requests).spans(slot), footprint.spans()) }
  claim if result is some(ticket) {
    @is_granted(ticket) and is_last_in_line(ticket, footprint, old @requests, @requests)
  } else {
    identical(self, old self)
  }

  proof trees_show_conflicts(@requests, footprint.spans())
  if footprint.spans().any(span => @requests.trees.has_conflict(span)) { return none }

  @add(footprint, 0, proof_only([]))
}

// Grants the bytes of a span that no request conflicts with, whether that holds or waits. Also
// returns the bytes that it skipped.
pub fn LockTable.grant_free_part(edit self, wanted: Span) -> (Ticket, Footprint) {
  spec slot = result.0.slot

  claim @is_granted(result.0)
    and (old @requests).get(slot) is none
    and @requests.differs_only_at(old @requests, slot)
  claim every byte: Int, mode: Mode {
    is_wanted = is_in(wanted.range, byte) and mode == wanted.mode
    has_byte(@requests.spans(slot), byte, mode)
        == (is_wanted and not is_busy(old @requests, byte, mode))
      and has_byte(result.1.spans(), byte, mode)
        == (is_wanted and is_busy(old @requests, byte, mode))
  }

  // It gets no byte ahead of anyone, and leaves nobody with more to wait for.
  claim every other: Owner {
    not in_conflict((old @requests).spans(other), @requests.spans(slot))
      and blocker_count(@requests, other) == blocker_count(old @requests, other)
  }

  proof trees_show_busy(@requests, wanted)
  skipped = Footprint(@requests.trees.busy_parts(wanted))
  free = skipped.gaps_in(wanted)
  prove every other: Owner { not in_conflict(@requests.spans(other), free.spans()) } by {
    line.conflict_by_bytes(@requests.spans(other), free.spans())
  }

  ticket = @add(free, 0, proof_only([]))
  proof recount(old @requests, @requests, ticket.slot)
  (ticket, skipped)
}

// Adds a request behind all of the others. `in_way` lists its blockers, for the proof of its count.
fn LockTable.add(
  edit self,
  take footprint: Footprint,
  blockers: Size,
  in_way: ProofOnly<List<Owner>>,
) -> Ticket {
  proved require blockers == in_way.size and is_distinct(in_way)
  proved require every slot: Owner {
    in_way.has(slot) == in_conflict(@requests.spans(slot), footprint.spans())
  }

  proved require every slot in in_way { @search.has_met(slot) }
  claim is_last_in_line(result, footprint, old @requests, @requests)
    and count_at(@blockers, result.slot) == blockers

  @last_arrival += 1
  ticket =
    seat(edit @requests, edit @search, edit @blockers, footprint, @last_arrival, blockers, false)
  proof recount(old @requests, @requests, ticket.slot)
  proof count_by_list(@requests, ticket.slot, in_way)
  ticket
}

pub fn LockTable.is_granted(self, ticket: Ticket) -> Bool {
  // A request is granted just when no earlier one that conflicts with it remains.
  claim result == (@requests.has(ticket) and not must_wait(@requests, ticket.slot))

  @requests.has(ticket) and @blockers[ticket.slot] == 0
}

// Ends a request, whether it holds or waits, and returns the slots of those that this lets in. It
// does nothing if the request has already ended.
pub fn LockTable.remove(edit self, ticket: Ticket) -> List<Owner> {
  claim if (old @requests).has(ticket) {
    @requests.get(ticket.slot) is none and @requests.differs_only_at(old @requests, ticket.slot)
  } else {
    identical(self, old self)
  }

  claim are_let_in(result, old @requests, @requests, ticket)

  if not @requests.has(ticket) { return [] }

  removed = @requests.remove(ticket.slot)
  @blockers[ticket.slot] = 0
  unpair(edit @partners, ticket.slot)
  proof recount(old @requests, @requests, ticket.slot)
  if not @search.has_met(ticket.slot) { return [] }

  var granted = List<Owner>()
  @search.run(@requests.trees, removed.footprint.spans())
  proof trees_show_conflicts(@requests, removed.footprint.spans())
  for index, slot in @search.found {
    invariant is_recounted(
      @blockers,
      granted,
      old @requests,
      @requests,
      ticket,
      @search.found[index..],
    )

    if @requests.at(slot).arrival > removed.arrival { unblock(edit @blockers, slot, edit granted) }
  }

  granted
}

// Releases or downgrades whichever bytes of `range` a granted request holds, and returns the slots
// of those that this lets in.
pub fn LockTable.weaken(edit self, ticket: Ticket, range: Range, how: Weakening) -> List<Owner> {
  require @is_granted(ticket), not @is_paired(ticket)
  claim @requests.is_weakened(old @requests, ticket.slot, range, how)
  claim are_let_in(result, old @requests, @requests, ticket)

  change = @requests.weaken(ticket.slot, range, how)
  proof recount(old @requests, @requests, ticket.slot)
  proof line.weakening_adds_no_conflict(old @requests, @requests, ticket.slot, range, how)
  if not @search.has_met(ticket.slot) { return [] }

  // Only a waiter that conflicted with the affected bytes can have stopped conflicting.
  affected = Footprint(change.removed).within(range)
  proof line.parts_have_same_conflicts(
    old @requests,
    @requests,
    ticket.slot,
    affected.spans(),
    range,
    how,
  )
  var granted = List<Owner>()
  @search.run(@requests.trees, affected.spans())
  proof trees_show_conflicts(@requests, affected.spans())
  for index, slot in @search.found {
    invariant is_recounted(
      @blockers,
      granted,
      old @requests,
      @requests,
      ticket,
      @search.found[index..],
    )

    prove not @search.found[index + 1..].has(slot)
    prove blocker_count(old @requests, slot) - blocker_count(@requests, slot) == Int(
      slot != ticket.slot and not in_conflict(@requests.spans(ticket.slot), @requests.spans(slot))
    )
    if slot != ticket.slot
        and not @requests.still_conflict(ticket.slot, slot, range.start, edit @hints) {
      unblock(edit @blockers, slot, edit granted)
    }
  }

  granted
}

// Moves whichever bytes of `range` a granted request holds to a new one, which is granted too.
pub fn LockTable.split_off(edit self, ticket: Ticket, range: Range) -> Ticket {
  require @is_granted(ticket), not @is_paired(ticket)
  claim @is_granted(ticket) and @is_granted(result) and (old @requests).get(result.slot) is none
  claim every byte: Int, mode: Mode {
    was_held = has_byte((old @requests).spans(ticket.slot), byte, mode)
    has_byte(@requests.spans(result.slot), byte, mode) == (was_held and is_in(range, byte))
      and has_byte(@requests.spans(ticket.slot), byte, mode)
        == (was_held and not is_in(range, byte))
  }

  // The other requests stay as they were, and none gets in.
  claim every slot: Owner {
    if slot != ticket.slot and slot != result.slot {
      @requests.get(slot) == (old @requests).get(slot)
        and must_wait(@requests, slot) == must_wait(old @requests, slot)
    }
  }

  moved = @held(ticket).within(range)
  _ = @requests.weaken(ticket.slot, range, :release)
  spec rest = @requests
  proof recount(old @requests, rest, ticket.slot)
  proof line.weakening_adds_no_conflict(old @requests, rest, ticket.slot, range, :release)
  proof line.parts_have_same_conflicts(
    old @requests,
    rest,
    ticket.slot,
    moved.spans(),
    range,
    :release,
  )

  // A waiter's count changes only if both parts are in its way.
  @search.run(@requests.trees, moved.spans())
  proof trees_show_conflicts(rest, moved.spans())
  for index, slot in @search.found {
    invariant every each: Owner {
      count_at(@blockers, each)
        == count_at(old @blockers, each) + Int(
          @search.found[..index].has(each)
            and in_conflict(rest.spans(ticket.slot), rest.spans(each))
        )
    }

    if @requests.still_conflict(ticket.slot, slot, range.start, edit @hints) {
      @blockers[slot] += 1
    }
  }

  arrival = @requests.at(ticket.slot).arrival
  part = seat(edit @requests, edit @search, edit @blockers, moved, arrival, 0, true)
  proof recount(rest, @requests, part.slot)
  prove every slot: Owner {
    blocks(@requests, part.slot, slot) == in_conflict(@requests.spans(part.slot), rest.spans(slot))
  }

  prove every slot: Owner {
    not blocks(@requests, slot, part.slot)
      and not blocks(rest, part.slot, slot)
      and not blocks(old @requests, slot, part.slot)
  }

  prove blocker_count(@requests, part.slot) == 0 and blocker_count(old @requests, part.slot) == 0
  prove blocker_count(@requests, ticket.slot) == 0
  part
}

pub fn LockTable.held(self, ticket: Ticket) -> read Footprint {
  require @is_granted(ticket)

  @requests.at(ticket.slot).footprint
}

// Every new request gets its slot here, with its own count. It `may_block` others unless it's the
// last in line. This takes the table's fields, since the other counts aren't in step with it yet.
inline fn seat(
  edit requests: Requests,
  edit search: Search,
  edit blockers: List<Size>,
  take footprint: Footprint,
  arrival: Int,
  count: Size,
  may_block: Bool,
) -> Ticket {
  ticket = requests.add(footprint, arrival)
  search.enroll(ticket.slot, may_block)
  blockers.grow_to(ticket.slot + 1, 0)
  blockers[ticket.slot] = count
  ticket
}

fn unblock(edit blockers: List<Size>, slot: Owner, edit granted: List<Owner>) {
  blockers[slot] -= 1
  if blockers[slot] == 0 { granted.push(slot) }
}

// The claims above are written in these terms.

spec fn count_at(blockers: [Size], slot: Int) -> Int {
  if 0 <= slot < blockers.size { blockers[slot] } else { 0 }
}

// Whether a request waits for nothing, and neither does its growth.
spec fn LockTable.is_running(self, slot: Owner) -> Bool {
  every ahead: Owner { not waits_for(@requests, @partners, slot, ahead) }
}

// Whether the only change is a new request, which has the whole footprint and is behind all others.
spec fn is_last_in_line(
  ticket: Ticket,
  footprint: Footprint,
  before: Requests,
  after: Requests,
) -> Bool {
  after.has(ticket)
    and before.get(ticket.slot) is none
    and after.differs_only_at(before, ticket.slot)
    and after.spans(ticket.slot) == footprint.spans()
    and every slot: Owner { before.arrival(slot) < after.arrival(ticket.slot) }
}

// Whether these are just the other requests that had to wait, and now needn't.
spec fn are_let_in(slots: [Owner], before: Requests, after: Requests, own: Ticket) -> Bool {
  every slot: Owner {
    slots.has(slot) == (slot != own.slot and must_wait(before, slot) and not must_wait(after, slot))
  }
}

// Whether the counts and the list of those let in are up to date, apart from the slots in `left`.
spec fn is_recounted(
  blockers: [Size],
  granted: [Owner],
  before: Requests,
  after: Requests,
  own: Ticket,
  left: [Owner],
) -> Bool {
  every slot: Owner {
    if left.has(slot) {
      count_at(blockers, slot) == blocker_count(before, slot) and not granted.has(slot)
    } else {
      count_at(blockers, slot) == blocker_count(after, slot)
        and granted.has(slot)
          == (slot != own.slot
            and blocker_count(before, slot) > 0
            and blocker_count(after, slot) == 0)
    }
  }
}
