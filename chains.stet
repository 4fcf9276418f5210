// Which of a growth's rivals its lock holds up, directly or through a chain of others.
//
// The search starts from the rivals, and follows what they wait for. So its time doesn't depend on
// how many ranges the lock has, or on who waits for those.

part of lock_table

// A search that finds up to this many items for each span is quicker to repeat than to remember.
const max_forgotten_items = 4

// Returns those requests and everything that they wait for, from the latest in line to the
// earliest. It doesn't look past one that conflicts with the lock.
fn LockTable.follow_chains(self, starts: [Owner], lock: Owner, near: Offset) -> List<Owner> {
  proved require @is_idle(lock) and every slot in starts { @is_other(slot, lock) }
  claim every slot in starts { result.has(slot) }
  claim @are_chains(result, lock)

  var line = List<Owner>(), frontier = Frontier { searched: Coverage() }
  spec var level = Int.max_value()
  for index, slot in starts {
    invariant frontier.is_sound(self, lock, line, level)
    invariant every done in starts[..index] { frontier.found.has(done) }

    frontier.add(@requests, slot)
  }

  while frontier.next() is some(Place { slot, arrival }) {
    invariant frontier.is_sound(self, lock, line, level)
    invariant every start in starts { frontier.found.has(start) }
    invariant is_latest_first(@requests, line)
    invariant every done in line { @is_other(done, lock) and level <= @requests.arrival(done) }
    invariant every done in line {
      every other: Owner {
        if @leads_to(done, other, lock) { frontier.found.has(other) }
      }
    }

    prove @is_other(slot, lock) and @requests.arrival(slot) == arrival <= level
    spec level = arrival
    line.push(slot)
    prove frontier.is_sound(self, lock, line, level)
    if @partners.get(slot) is some(partner) {
      prove @partners.get(partner) == slot
      prove @is_other(partner, lock) and @requests.arrival(partner) == arrival
      frontier.add(@requests, partner)
    }

    prove frontier.is_sound(self, lock, line, level)
    if @blockers[slot] > 0 and not @requests.conflict(lock, slot, near) {
      frontier.add_blockers(@requests, slot, arrival)
      prove every other: Owner {
        if blocks(@requests, other, slot) { @is_other(other, lock) }
      }
    }
  }

  line
}

// Leaves out those that the lock holds up, and returns the others in their order in line.
fn LockTable.not_held_up(self, line: [Owner], lock: Owner, near: Offset) -> List<Owner> {
  proved require @is_idle(lock) and @are_chains(line, lock)
  claim every slot: Owner {
    result.has(slot) == (line.has(slot) and not holds_up(@requests, @partners, lock, slot))
  }

  claim is_earliest_first(@requests, result)

  left_to_compare = @spans_left_to_compare(line, lock, near)
  var held_up = Group { large: [lock], small: SpanTrees() }, others = List<Owner>()
  for index, slot in reverse line {
    invariant every each: Owner {
      others.has(each)
        == (line[index..].has(each) and not holds_up(@requests, @partners, lock, each))
    }

    invariant is_earliest_first(@requests, others)
    invariant every each: Owner {
      held_up.is_in_way(@requests, each) == @conflicts_with_held_up(line[index..], lock, each)
    }

    // A growing lock waits for whatever its growth does.
    is_held_up = @waits_for_any(slot, held_up, near)
      or (@partners.get(slot) is some(partner) and @waits_for_any(partner, held_up, near))
    prove is_held_up == holds_up(@requests, @partners, lock, slot) by {
      earlier_ones_decide(self, line, index, lock)
    }

    if is_held_up {
      held_up.add(@requests, slot, left_to_compare[index])
    } else {
      others.push(slot)
    }
  }

  others
}

// For each request in `line`, counts the spans of the later ones that may have to be compared with
// a whole Group. The counts only choose how the Group keeps that request, so they change no answer.
fn LockTable.spans_left_to_compare(self, line: [Owner], lock: Owner, near: Offset) -> List<Int> {
  var total = 0
  line.map(slot => {
    of_later_ones = total

    // One that's granted isn't compared at all, and one that conflicts with the lock stops there.
    if @blockers[slot] > 0 and not @requests.conflict(lock, slot, near) {
      total += @requests.span_count(slot)
    }

    of_later_ones
  })
}

// None of the group may be later in line.
fn LockTable.waits_for_any(self, slot: Owner, group: Group, near: Offset) -> Bool {
  claim result == (must_wait(@requests, slot) and group.is_in_way(@requests, slot))

  @blockers[slot] > 0 and group.conflicts_with(@requests, slot, near)
}

type Place { slot: Owner, arrival: Int }

fn is_later(one: Place, other: Place) -> Bool { one.arrival > other.arrival }

// The requests that have been found, and those of them that are `left` to follow.
type Frontier { found: Set<Owner> = Set(), left: Heap<Place> = Heap(), searched: Coverage }

fn Frontier.add(edit self, requests: Requests, slot: Owner) {
  claim @extends(old self, requests) and identical(@searched, old @searched)
  claim every each: Owner { @found.has(each) == ((old @found).has(each) or each == slot) }

  if @found.add(slot) {
    @left.push(Place { slot, arrival: requests.at(slot).arrival }, is_later)
  }
}

// Takes the latest of those that are left.
fn Frontier.next(edit self) -> Place? {
  proved require is_heap(@left.items(), is_later)
  claim is_heap(@left.items(), is_later) and identical(self, Frontier { ..old self, left: @left })
  claim every place: Place {
    (old @left).items().has(place) == (@left.items().has(place) or result == place)
  }

  claim if result is some(taken) { (old @left).items().has(taken) }
  claim every place in @left.items() {
    (old @left).items().has(place) and result is some(taken) and place.arrival <= taken.arrival
  }

  @left.pop(is_later)
}

// Crowded bytes aren't searched twice, so a line of writers takes time in proportion to its length,
// and not to its square. Whatever is ahead of this request on them was ahead of a later one too.
fn Frontier.add_blockers(edit self, requests: Requests, slot: Owner, arrival: Int) {
  proved require arrival == requests.arrival(slot) and @has_searched(requests, arrival)
  claim @has_searched(requests, arrival) and @extends(old self, requests)
  claim every each: Owner {
    @found.has(each) == ((old @found).has(each) or blocks(requests, each, slot))
  }

  unsearched = @searched.uncovered(requests.at(slot).footprint.spans())
  proof trees_show_conflicts(requests, requests.spans(slot))
  proof any_in_way_by_bytes(requests.trees, requests.spans(slot))
  proof any_in_way_by_bytes(requests.trees, unsearched)
  item_count = @add_earlier(requests, unsearched, arrival)
  if item_count > max_forgotten_items * unsearched.size {
    for span in unsearched {
      invariant @has_searched(requests, arrival)

      @searched.add(span)
    }
  }
}

// Adds the requests that conflict with the spans, and came before `arrival`. Returns how many items
// the search found.
fn Frontier.add_earlier(edit self, requests: Requests, spans: [Span], arrival: Int) -> Int {
  claim @extends(old self, requests) and identical(@searched, old @searched)
  claim every each: Owner {
    @found.has(each)
      == ((old @found).has(each)
        or (requests.arrival(each) < arrival
          and any span in spans { requests.trees.is_in_way(each, span) }))
  }

  var items = List<Item>()
  requests.trees.find_conflicts_with_any(spans, edit items)
  for index, item in items {
    invariant every each: Owner {
      @found.has(each)
        == ((old @found).has(each)
          or (requests.arrival(each) < arrival and lists(items[..index], each)))
    }

    if requests.at(item.owner).arrival < arrival { @add(requests, item.owner) }
  }

  items.size
}

// Some requests, kept so that it's quick to tell whether another conflicts with any of them. The
// `large` ones are searched where they are, and the spans of the others are copied into `small`.
type Group { large: List<Owner>, small: SpanTrees }

// A request with more spans than will be compared with it is quicker to search where it is than to
// copy.
fn Group.add(edit self, requests: Requests, slot: Owner, left_to_compare: Int) {
  claim every each: Owner {
    @is_in_way(requests, each)
      == ((old self).is_in_way(requests, each)
        or in_conflict(requests.spans(slot), requests.spans(each)))
  }

  spans = requests.at(slot).footprint.spans()
  if spans.size > left_to_compare { @large.push(slot) } else { @small.insert(spans, slot) }
}

fn Group.conflicts_with(self, requests: Requests, slot: Owner, near: Offset) -> Bool {
  claim result == @is_in_way(requests, slot)

  @large.any(member => requests.conflict(member, slot, near))
    or requests.at(slot).footprint.spans().any(span => @small.has_conflict(span))
}

// The claims above are written in these terms.

// Whether a request can't go on until the one `ahead` does. A growing lock waits for whatever its
// growth does.
spec fn waits_for(all: Requests, partners: Partners, slot: Owner, ahead: Owner) -> Bool {
  blocks(all, ahead, slot) or (partners.get(slot) is some(partner) and blocks(all, ahead, partner))
}

// Whether a request waits for the lock, directly or through a chain of others. Each link of a chain
// is earlier in line than the last, which is said here to show that the recursion ends.
spec fn holds_up(all: Requests, partners: Partners, lock: Owner, slot: Owner) -> Bool {
  decreases all.arrival(slot) - all.arrival(lock)

  any ahead: Owner {
    waits_for(all, partners, slot, ahead)
      and all.arrival(lock) <= all.arrival(ahead) < all.arrival(slot)
      and (ahead == lock or holds_up(all, partners, lock, ahead))
  }
}

// Whether it's a lock that's granted, and isn't growing.
spec fn LockTable.is_idle(self, lock: Owner) -> Bool {
  @requests.get(lock) is not none and not must_wait(@requests, lock) and not @partners.has(lock)
}

spec fn LockTable.is_other(self, slot: Owner, lock: Owner) -> Bool {
  @requests.get(slot) is not none and slot != lock
}

// Whether `follow_chains` goes from the one request to the other.
spec fn LockTable.leads_to(self, slot: Owner, other: Owner, lock: Owner) -> Bool {
  @partners.get(slot) == other
    or (blocks(@requests, other, slot)
      and not in_conflict(@requests.spans(lock), @requests.spans(slot)))
}

spec fn LockTable.are_chains(self, line: [Owner], lock: Owner) -> Bool {
  is_latest_first(@requests, line) and every slot in line {
    @is_other(slot, lock) and every other: Owner {
      if @leads_to(slot, other, lock) { line.has(other) }
    }
  }
}

spec fn is_latest_first(all: Requests, slots: [Owner]) -> Bool {
  every j in 0..slots.size {
    every i in 0..j { all.arrival(slots[i]) >= all.arrival(slots[j]) }
  }
}

// Whether a request conflicts with the lock, or with one of the slots that the lock holds up.
spec fn LockTable.conflicts_with_held_up(self, slots: [Owner], lock: Owner, slot: Owner) -> Bool {
  in_conflict(@requests.spans(lock), @requests.spans(slot)) or any each in slots {
    holds_up(@requests, @partners, lock, each)
      and in_conflict(@requests.spans(each), @requests.spans(slot))
  }
}

// Whether a request is held up can be told from those that are before it in line.
proof fn earlier_ones_decide(table: LockTable, line: [Owner], index: Int, lock: Owner) {
  require table.is_idle(lock), table.are_chains(line, lock), 0 <= index < line.size
  claim holds_up(table.requests, table.partners, lock, line[index]) == any own: Owner {
    (own == line[index] or table.partners.get(line[index]) == own)
      and must_wait(table.requests, own)
      and table.conflicts_with_held_up(line[index + 1..], lock, own)
  }
}

// A request that the lock doesn't hold up has no partner or blocker that the lock does.
proof fn others_wait_for_others(table: LockTable, line: [Owner], lock: Owner) {
  require table.is_idle(lock), table.are_chains(line, lock)
  claim every slot in line {
    every other: Owner {
      if not holds_up(table.requests, table.partners, lock, slot)
          and (table.partners.get(slot) == other or blocks(table.requests, other, slot)) {
        line.has(other) and not holds_up(table.requests, table.partners, lock, other)
      }
    }
  }
}

// Whether all that has changed in `found` and `left` is that some requests have joined both.
spec fn Frontier.extends(self, before: Frontier, all: Requests) -> Bool {
  (if is_heap(before.left.items(), is_later) { is_heap(@left.items(), is_later) })
    and (every place: Place {
      @left.items().has(place)
        == (before.left.items().has(place)
          or (@found.has(place.slot)
            and not before.found.has(place.slot)
            and place.arrival == all.arrival(place.slot)))
    })
    and every slot: Owner {
      if before.found.has(slot) { @found.has(slot) }
    }
}

// Whether it has found every request before `level` that conflicts with the searched bytes.
spec fn Frontier.has_searched(self, all: Requests, level: Int) -> Bool {
  every slot: Owner, byte: Int, mode: Mode, theirs: Mode {
    if @searched.has(byte, mode)
        and all.trees.holds(slot, byte, theirs)
        and (mode is :exclusive or theirs is :exclusive)
        and all.arrival(slot) < level {
      @found.has(slot)
    }
  }
}

// Whether each request that's found is in `line` or is left, and none that's left is after `level`.
spec fn Frontier.is_sound(self, table: LockTable, lock: Owner, line: [Owner], level: Int) -> Bool {
  is_heap(@left.items(), is_later)
    and @has_searched(table.requests, level)
    and (every place: Place {
      if @left.items().has(place) {
        table.is_other(place.slot, lock)
          and table.requests.arrival(place.slot) == place.arrival <= level
      }
    })
    and every slot: Owner {
      if @found.has(slot) {
        line.has(slot) or @left.items().has(Place { slot, arrival: table.requests.arrival(slot) })
      }
    }
}

spec fn Group.is_in_way(self, all: Requests, slot: Owner) -> Bool {
  (any member in @large { in_conflict(all.spans(member), all.spans(slot)) })
    or any span in all.spans(slot) {
      any owner: Owner { @small.is_in_way(owner, span) }
    }
}
