// Who has to wait for whom, as the spec says it, and the lemmas that tie that to a count.

import ./footprint { Footprint, Weakening, is_joined, is_left }
import ./interval_tree { Owner, is_distinct }
import ./requests { Requests }
import ./spans { Mode, Range, Span, in_conflict, has_at_least, has_byte, is_in }

// Whether one request came before another, and conflicts with it.
pub spec fn blocks(all: Requests, earlier: Int, later: Int) -> Bool {
  all.arrival(earlier) < all.arrival(later) and in_conflict(all.spans(earlier), all.spans(later))
}

pub spec fn must_wait(all: Requests, slot: Int) -> Bool {
  any earlier: Owner { blocks(all, earlier, slot) }
}

pub spec fn blocker_count(all: Requests, slot: Int) -> Int {
  claim result >= 0 and (result > 0) == must_wait(all, slot)

  count_below(all, slot, all.slot_count())
}

spec fn count_below(all: Requests, slot: Int, limit: Int) -> Int {
  claim result >= 0 and (result > 0) == any earlier in 0..limit { blocks(all, earlier, slot) }

  if limit <= 0 {
    0
  } else {
    count_below(all, slot, limit - 1) + Int(blocks(all, limit - 1, slot))
  }
}

// When one request changes, each other count changes only by whether that request blocks it.
pub proof fn recount(before: Requests, after: Requests, changed: Owner) {
  require after.differs_only_at(before, changed)
  claim every slot: Owner {
    if slot != changed {
      blocker_count(after, slot) - Int(blocks(after, changed, slot))
        == blocker_count(before, slot) - Int(blocks(before, changed, slot))
    }
  } by {
    limit = max(before.slot_count(), after.slot_count())
    recount_below(before, after, changed, slot, limit)
    nobody_is_past_the_end(before, slot, limit)
    nobody_is_past_the_end(after, slot, limit)
  }
}

proof fn recount_below(before: Requests, after: Requests, changed: Owner, slot: Owner, limit: Int) {
  require after.differs_only_at(before, changed), slot != changed, limit <= Int.max_value()
  claim count_below(after, slot, limit) - Int(changed < limit and blocks(after, changed, slot))
    == count_below(before, slot, limit) - Int(changed < limit and blocks(before, changed, slot))

  if limit > 0 { recount_below(before, after, changed, slot, limit - 1) }
}

proof fn nobody_is_past_the_end(all: Requests, slot: Owner, limit: Int) {
  require limit >= all.slot_count()
  claim count_below(all, slot, limit) == blocker_count(all, slot)

  if limit > all.slot_count() { nobody_is_past_the_end(all, slot, limit - 1) }
}

// A list that has each of a request's blockers once is as long as their count.
pub proof fn count_by_list(all: Requests, slot: Owner, list: [Owner]) {
  require is_distinct(list)
  require every each: Owner { list.has(each) == blocks(all, each, slot) }
  require every each in list { 0 <= each < all.slot_count() }
  claim blocker_count(all, slot) == list.size

  prove every limit in 0..all.slot_count() + 1 {
    count_below(all, slot, limit) == list.count(each => each < limit)
  }
}

// A release or a downgrade makes no new conflict, so a holder is still a holder.
pub proof fn weakening_adds_no_conflict(
  before: Requests,
  after: Requests,
  slot: Owner,
  range: Range,
  how: Weakening,
) {
  require after.is_weakened(before, slot, range, how)
  claim every other: Owner {
    if in_conflict(after.spans(slot), after.spans(other)) {
      in_conflict(before.spans(slot), after.spans(other))
    }
  } by {
    conflict_by_bytes(after.spans(slot), after.spans(other))
    conflict_by_bytes(before.spans(slot), after.spans(other))
  }

  claim must_wait(before, slot) or blocker_count(after, slot) == 0
}

// A request conflicted with just those that now conflict with it, or with what it had in the range
// that it weakened.
pub proof fn parts_have_same_conflicts(
  before: Requests,
  after: Requests,
  slot: Owner,
  inside: [Span],
  range: Range,
  how: Weakening,
) {
  require after.is_weakened(before, slot, range, how)
  require every byte: Int, mode: Mode {
    has_byte(inside, byte, mode)
      == (is_in(range, byte) and has_byte(before.spans(slot), byte, mode))
  }

  claim every other: Owner {
    in_conflict(before.spans(slot), after.spans(other))
      == (in_conflict(after.spans(slot), after.spans(other))
        or in_conflict(inside, after.spans(other)))
  } by {
    conflict_by_bytes(before.spans(slot), after.spans(other))
    conflict_by_bytes(after.spans(slot), after.spans(other))
    conflict_by_bytes(inside, after.spans(other))
  }

  claim how is :downgrade or not in_conflict(after.spans(slot), inside) by {
    conflict_by_bytes(after.spans(slot), inside)
  }
}

pub proof fn same_blockers_same_counts(before: Requests, after: Requests) {
  require every one: Owner, other: Owner { blocks(after, one, other) == blocks(before, one, other) }
  claim every slot: Owner { blocker_count(after, slot) == blocker_count(before, slot) } by {
    limit = max(before.slot_count(), after.slot_count())
    prove every below in 0..limit + 1 {
      count_below(after, slot, below) == count_below(before, slot, below)
    }

    nobody_is_past_the_end(before, slot, limit)
  }
}

// When a lock absorbs its growth, it blocks just those that either did, and counts once for each.
pub proof fn absorbing_joins_counts(
  before: Requests,
  rest: Requests,
  after: Requests,
  lock: Owner,
  growth: Owner,
) {
  require lock != growth, before.arrival(lock) == before.arrival(growth)
  require not must_wait(before, lock), not must_wait(before, growth)
  require rest.differs_only_at(before, growth), rest.get(growth) is none
  require after.is_strengthened(rest, lock, before.spans(growth))
  claim every slot: Owner {
    if slot != lock and slot != growth {
      in_conflict(after.spans(lock), after.spans(slot))
        == (in_conflict(before.spans(lock), before.spans(slot))
          or in_conflict(before.spans(growth), before.spans(slot)))
    }
  } by {
    conflict_by_bytes(after.spans(lock), after.spans(slot))
    conflict_by_bytes(before.spans(lock), before.spans(slot))
    conflict_by_bytes(before.spans(growth), before.spans(slot))
  }

  claim every slot: Owner {
    blocker_count(after, slot)
      == blocker_count(before, slot)
        - Int(blocks(before, lock, slot) and blocks(before, growth, slot))
  } by {
    recount(before, rest, growth)
    recount(rest, after, lock)
  }
}

// Two lists conflict just when one writes a byte that the other has.
pub proof fn conflict_by_bytes(one: [Span], other: [Span]) {
  claim in_conflict(one, other) == any byte: Int { conflict_at(one, other, byte) }
}

spec fn conflict_at(one: [Span], other: [Span], byte: Int) -> Bool {
  (has_byte(one, byte, :exclusive) and has_at_least(other, byte, :shared))
    or (has_byte(other, byte, :exclusive) and has_at_least(one, byte, :shared))
}
