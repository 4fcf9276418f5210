// The requests in a lock table, whether they hold or wait, and the trees that index their spans.

part conflicts

import ./footprint { Footprint, Replacement, Weakening, is_joined, is_left }
import ./interval_tree { Owner, is_distinct }
import ./span_trees { SpanTrees }
import ./spans { Mode, Offset, Range, Span, exclusive_of, in_conflict, has_byte, is_in }

// Adding a span may move half of a request's list, so past this many it's quicker to rebuild that.
const max_added_singly = 1000

// Names a request. Slots are reused, but serial numbers aren't.
pub type Ticket { pub readonly slot: Owner, serial: Int }

pub type Request {
  serial: Int,
  pub readonly arrival: Int,  // Its place in line. A part that's split off keeps that of the whole.
  pub readonly footprint: Footprint,
}

pub type Requests {
  pub readonly trees: SpanTrees,
  slots: List<Request?> = [],
  vacant: List<Owner> = [],
  last_serial: Int = 0,
  writes: WriteIndexes = Map(),
}
  // The trees have exactly the requests' spans.
  claim every span: Span, slot: Owner {
    @trees.count(span, slot)
      == if @get(slot) is some(request) { request.footprint.spans().count_of(span) } else { 0 }
  }
  // An index of writes has exactly its request's exclusive spans.
  claim every slot: Owner {
    if @writes.get(slot) is some(trees) {
      @get(slot) is some(request) and is_index_of(trees, slot, request.footprint)
    }
  }
  // A new request takes nobody's slot.
  claim every slot in @vacant { 0 <= slot < @slots.size and @slots[slot] is none }
  claim is_distinct(@vacant)

pub fn Requests.new() -> Requests { Requests { trees: SpanTrees() } }

pub fn Requests.has(self, ticket: Ticket) -> Bool {
  @slots.get(ticket.slot) is some(some(request)) and request.serial == ticket.serial
}

pub fn Requests.at(self, slot: Owner) -> read Request { in_use(@slots, slot) }

fn in_use(slots: [Request?], slot: Owner) -> edit Request {
  slots[slot] else panic("a slot that's in use has a request")
}

pub fn Requests.is_empty(self) -> Bool { @vacant.size == @slots.size }

pub fn Requests.add(edit self, take footprint: Footprint, arrival: Int) -> Ticket {
  claim @has(result)
    and @differs_only_at(old self, result.slot)
    and (old self).get(result.slot) is none
  claim @spans(result.slot) == footprint.spans() and @arrival(result.slot) == arrival

  slot = @vacant.pop() else {
    @slots.push(none)
    Owner(@slots.size - 1)
  }

  @last_serial += 1
  @trees.insert(footprint.spans(), slot)
  reindex(edit @writes, slot, footprint.spans(), [], footprint.spans())
  @slots[slot] = Request { serial: @last_serial, arrival, footprint }
  Ticket { slot, serial: @last_serial }
}

pub fn Requests.remove(edit self, slot: Owner) -> Request {
  claim @differs_only_at(old self, slot) and @get(slot) is none and (old self).get(slot) == result

  removed = @slots[slot].take() else panic("a request is removed only once")
  @vacant.push(slot)
  @trees.remove(removed.footprint.spans(), slot)
  _ = @writes.swap_remove(slot)
  removed
}

pub fn Requests.weaken(edit self, slot: Owner, range: Range, how: Weakening) -> Replacement {
  claim @is_weakened(old self, slot, range, how)
  claim every byte: Int, mode: Mode {
    if is_in(range, byte) {
      has_byte(result.removed, byte, mode) == has_byte((old self).spans(slot), byte, mode)
    }
  }

  @edit_footprint(slot, footprint => footprint.weaken(range, how))
}

// Gives each of a request's bytes the stronger of its own mode and those that are wanted.
pub fn Requests.strengthen(edit self, slot: Owner, wanted: [Span]) {
  claim @is_strengthened(old self, slot, wanted)

  if wanted.size > max_added_singly { return @strengthen_between(slot, wanted) }

  for span in wanted { @strengthen_between(slot, [span]) }
}

// Takes time for each span that the request has between the first wanted byte and the last.
fn Requests.strengthen_between(edit self, slot: Owner, wanted: [Span]) {
  claim @is_strengthened(old self, slot, wanted)

  _ = @edit_footprint(slot, footprint => footprint.strengthen(wanted))
}

// Every edit of a request's bytes is made here, so that the trees and its index of writes follow.
inline fn Requests.edit_footprint(
  edit self,
  slot: Owner,
  make_edit: fn(edit Footprint) -> Replacement,
) -> Replacement {
  edit request = in_use(edit @slots, slot)
  change = make_edit(edit request.footprint)
  @trees.apply(change, slot)
  reindex(edit @writes, slot, request.footprint.spans(), change.removed, change.added)
  change
}

// Gives these requests new places in line before `front`, in the same order and with the same ties.
// Returns the first of those places.
pub fn Requests.move_before(edit self, slots: [Owner], front: Int) -> Int {
  proved require is_earliest_first(self, slots)
  claim result <= front and @is_moved(old self, slots, result, front)

  arrivals = slots.map(slot => @at(slot).arrival)
  var place = front
  for index, slot in reverse slots {
    invariant place <= front and @is_moved(old self, slots[index..], place, front)
    invariant index == slots.size or @arrival(slots[index]) == place

    if arrivals.get(index + 1) != arrivals[index] { place -= 1 }
    @move(slot, place)
  }

  place
}

fn Requests.move(edit self, slot: Owner, arrival: Int) {
  claim @has_same_as(old self) and @differs_only_at(old self, slot) and @arrival(slot) == arrival

  in_use(edit @slots, slot).arrival = arrival
}

// The claims above are written in these terms.

pub spec fn Requests.slot_count(self) -> Int { @slots.size }

pub spec fn Requests.get(self, slot: Int) -> Request? {
  if 0 <= slot < @slots.size { @slots[slot] } else { none }
}

pub spec fn Requests.spans(self, slot: Int) -> [Span] {
  if @get(slot) is some(request) { request.footprint.spans() } else { [] }
}

pub spec fn Requests.arrival(self, slot: Int) -> Int { @get(slot)?.arrival else 0 }

pub spec fn Requests.differs_only_at(self, before: Requests, slot: Owner) -> Bool {
  every other: Owner { other == slot or @get(other) == before.get(other) }
}

// Whether the only change is that one request has released or downgraded exactly these bytes.
pub spec fn Requests.is_weakened(
  self,
  before: Requests,
  slot: Owner,
  range: Range,
  how: Weakening,
) -> Bool {
  @differs_only_at(before, slot)
    and @arrival(slot) == before.arrival(slot)
    and @get(slot)?.serial == before.get(slot)?.serial
    and every byte: Int, mode: Mode {
      has_byte(@spans(slot), byte, mode) == is_left(before.spans(slot), range, how, byte, mode)
    }
}

// Whether the only change is that one request has gained exactly these bytes.
pub spec fn Requests.is_strengthened(self, before: Requests, slot: Owner, wanted: [Span]) -> Bool {
  @differs_only_at(before, slot)
    and @arrival(slot) == before.arrival(slot)
    and @get(slot)?.serial == before.get(slot)?.serial
    and is_joined(@spans(slot), before.spans(slot), wanted)
}

// Whether it has the same requests, with the same bytes, though perhaps in another order.
pub spec fn Requests.has_same_as(self, before: Requests) -> Bool {
  every slot: Owner { @is_same_at(before, slot) }
}

pub spec fn Requests.is_same_at(self, before: Requests, slot: Owner) -> Bool {
  @get(slot)?.serial == before.get(slot)?.serial and @spans(slot) == before.spans(slot)
}

// Whether just these requests have moved, to places from `first` up to `past`, keeping their order.
pub spec fn Requests.is_moved(
  self,
  before: Requests,
  slots: [Owner],
  first: Int,
  past: Int,
) -> Bool {
  @has_same_as(before)
    and (every slot: Owner {
      if slots.has(slot) {
        first <= @arrival(slot) < past
      } else {
        @arrival(slot) == before.arrival(slot)
      }
    })
    and every one in slots {
      every other in slots {
        (@arrival(one) < @arrival(other)) == (before.arrival(one) < before.arrival(other))
      }
    }
}

pub spec fn is_earliest_first(all: Requests, slots: [Owner]) -> Bool {
  every j in 0..slots.size {
    every i in 0..j { all.arrival(slots[i]) <= all.arrival(slots[j]) }
  }
}

// A byte is busy for a reader if some request writes it, and for a writer if one has it at all.
pub spec fn is_busy(all: Requests, byte: Int, mode: Mode) -> Bool {
  any slot: Owner {
    has_byte(all.spans(slot), byte, :exclusive)
      or (mode is :exclusive and has_byte(all.spans(slot), byte, :shared))
  }
}

// A search of the trees finds the requests that conflict, and no others.
pub proof fn trees_show_conflicts(requests: Requests, wanted: [Span]) {
  claim every slot: Owner {
    in_conflict(requests.spans(slot), wanted)
      == any span in wanted { requests.trees.is_in_way(slot, span) }
  }
}

pub proof fn trees_show_busy(requests: Requests, wanted: Span) {
  claim every byte: Int {
    requests.trees.is_busy(wanted, byte)
      == (is_in(wanted.range, byte) and is_busy(requests, byte, wanted.mode))
  }
}
