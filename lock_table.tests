import random
import ./model { Model, clash }
import ./samples { Sampler, SmallRange, SmallSpan, byte_modes, is_tidy }
import ./spans { Span, reading, writing }

fn LockTable.ask(edit self, wanted: [Span]) -> Ticket { @enqueue(Footprint(wanted)) }

test "readers share bytes, and a writer waits for the last of them" {
  var table = LockTable()
  first = table.ask([reading(0, 10)])
  second = table.ask([reading(5, 15)])
  writer = table.ask([writing(9, 10)])
  expect table.is_granted(first) and table.is_granted(second) and not table.is_granted(writer)
  expect table.remove(first).is_empty()
  expect table.remove(second) == [writer.slot]
}

test "a reader can't pass a waiting writer, but gets in when that writer gives up" {
  var table = LockTable()
  _ = table.ask([reading(0, 10)])
  writer = table.ask([writing(0, 10)])
  expect table.grant_if_free(Footprint([reading(0, 10)])) is none
  reader = table.ask([reading(0, 10)])
  expect not table.is_granted(reader)
  expect table.remove(writer) == [reader.slot]
}

test "a request waits for all of its ranges, and counts each blocker once" {
  var table = LockTable()
  low = table.ask([writing(0, 10)])
  high = table.ask([writing(90, 100)])
  both = table.ask([reading(0, 2), writing(4, 6), reading(95, 96)])
  expect table.blockers[both.slot] == 2
  expect table.remove(low).is_empty()
  expect table.remove(high) == [both.slot]
}

test "ending a request twice doesn't end the next one in its slot" {
  var table = LockTable()
  first = table.ask([writing(0, 10)])
  _ = table.remove(first)
  second = table.ask([writing(0, 10)])
  _ = table.remove(first)
  expect second.slot == first.slot and table.is_granted(second) and not table.is_granted(first)
}

test "a waiter is let in when the last byte in its way is released, and only once" {
  var table = LockTable()
  holder = table.ask([writing(0, 100)])
  waiter = table.ask([reading(10, 20), reading(80, 90)])
  expect table.weaken(holder, Range { start: 0, end: 89 }, :release).is_empty()
  woken = table.weaken(holder, Range { start: 89, end: 90 }, :release)
  expect woken == [waiter.slot] and table.remove(holder).is_empty()
}

test "the free part of a span leaves out what others hold or wait for, and delays none of them" {
  var table = LockTable()
  holder = table.ask([writing(20, 30)])
  waiter = table.ask([writing(25, 40), reading(50, 60)])
  (saver, skipped) = table.grant_free_part(reading(0, 100))
  expect table.held(saver).spans() == [reading(0, 20), reading(40, 100)]
  expect skipped.spans() == [reading(20, 40)]
  expect table.remove(holder) == [waiter.slot]
}

// A step's number picks one of the requests that haven't ended.
type Step =
  | ask(List<SmallSpan>)
  | ask_if_free(List<SmallSpan>)
  | ask_for_free_part(SmallSpan)
  | end(u8)
  | release(u8, SmallRange)
  | downgrade(u8, SmallRange)
  | split_off(u8, SmallRange)
  | grow(u8, List<SmallSpan>, Bool)
  | absorb(u8)

// A table and a model that take the same steps. The tickets are in the model's order.
type Pair { table: LockTable, model: Model = Model {}, tickets: List<Ticket> = [] }

fn Pair.take_step(edit self, step: Step) {
  was_waiting = @tickets.filter(ticket => not @table.is_granted(ticket))
  var woken = List<Owner>()
  match step {
    :ask(small) => {
      @model.add(small.map(SmallSpan.span))
      @tickets.push(@table.ask(small.map(SmallSpan.span)))
    }
    :ask_if_free(small) => {
      @model.add(small.map(SmallSpan.span))
      ticket = @table.grant_if_free(Footprint(small.map(SmallSpan.span)))
      expect (ticket is not none) == (@model.blockers(@tickets.size) == 0)
      if ticket is some(granted) { @tickets.push(granted) } else { @model.requests.pop() }
    }
    :ask_for_free_part(small) => @ask_for_free_part(small.span())
    :end(pick) => if not @tickets.is_empty() {
      index = Int(pick) % @tickets.size
      @model.requests.remove(index)
      woken = @table.remove(@tickets.remove(index))
    }
    :release(pick, small) => if @holder(pick) is some(index) {
      @model.release(index, small.range())
      woken = @table.weaken(@tickets[index], small.range(), :release)
    }
    :downgrade(pick, small) => if @holder(pick) is some(index) {
      @model.downgrade(index, small.range())
      woken = @table.weaken(@tickets[index], small.range(), :downgrade)
    }
    :split_off(pick, small) => if @holder(pick) is some(index) {
      @model.split_off(index, small.range())
      @tickets.insert(index + 1, @table.split_off(@tickets[index], small.range()))
    }
    :grow(pick, small, may_wait) => if @holder(pick) is some(index) {
      @grow(index, small.map(SmallSpan.span), may_wait)
    }
    :absorb(pick) => if @granted_growth(pick) is some(index) {
      lock = @tickets[@model.partner(index) else panic("a growth has a lock")]
      @model.absorb(index)
      @table.absorb(lock, @tickets.remove(index))
    }
  }

  @expect_agreement()
  @expect_writers_are_alone()
  @expect_no_deadlock()
  let_in = was_waiting.filter(ticket => @table.is_granted(ticket))
  expect woken.sorted() == let_in.map(ticket => ticket.slot).sorted()
}

fn Pair.ask_for_free_part(edit self, wanted: Span) {
  @model.add_free(wanted)
  (ticket, skipped) = @table.grant_free_part(wanted)
  @tickets.push(ticket)

  (got, left) = (byte_modes(@table.held(ticket).spans()), byte_modes(skipped.spans()))
  for byte, mode in byte_modes([wanted]) {
    expect left[byte] == if got[byte] is none { mode } else { none }
  }
}

fn Pair.grow(edit self, index: Int, wanted: [Span], may_wait: Bool) {
  growth = @table.grow(@tickets[index], Footprint(wanted), may_wait)
  is_added = @model.grow(index, wanted)
  expect (growth is not none) == (is_added and (may_wait or @model.blockers(@tickets.size) == 0))
  if growth is some(ticket) { @tickets.push(ticket) } else if is_added { @model.requests.pop() }
}

// Picks the position of a lock that's granted, and isn't growing.
fn Pair.holder(self, pick: u8) -> Int? { @granted(pick, index => @model.partner(index) is none) }

fn Pair.granted_growth(self, pick: u8) -> Int? {
  @granted(pick, index => @model.partner(index) is some(lock) and lock < index)
}

fn Pair.granted(self, pick: u8, test: fn(Int) -> Bool) -> Int? {
  positions = List.filled_by(@tickets.size, index => index)
  holders = positions.filter(index => @model.blockers(index) == 0 and test(index))
  if holders.is_empty() { none } else { holders[Int(pick) % holders.size] }
}

fn Pair.expect_agreement(self) {
  for index, ticket in @tickets {
    request = @table.requests.at(ticket.slot)
    expect @table.blockers[ticket.slot] == @model.blockers(index)
    expect @table.is_granted(ticket) == (@model.blockers(index) == 0)
    expect byte_modes(request.footprint.spans()) == @model.requests[index].bytes
    expect is_tidy(request.footprint.spans())
  }
}

// This looks only at what the table has granted, so it doesn't depend on the rule for queuing.
fn Pair.expect_writers_are_alone(self) {
  holders = @tickets.filter(ticket => @table.is_granted(ticket))
  held = holders.map(ticket => byte_modes(@table.requests.at(ticket.slot).footprint.spans()))
  for index, one in held {
    for at, other in held[..index] {
      expect not clash(one, other) or @table.partners.get(holders[at].slot) == holders[index].slot
    }
  }
}

// If each thread that isn't waiting unlocks, they all get their turns. This ignores the model too.
fn Pair.expect_no_deadlock(self) {
  var table = copy @table, left = copy @tickets
  while not left.is_empty() {
    waiting = left.filter(ticket => not table.is_granted(ticket)).map(ticket => ticket.slot)
    running = left.find_where(ticket => {
      not waiting.has(ticket.slot)
        and not (table.partners.get(ticket.slot) is some(growth) and waiting.has(growth))
    })

    _ = table.remove(left.remove(running else panic("every thread is waiting")))
  }
}

fn Pair.end_all(edit self) {
  while not @tickets.is_empty() { @take_step(:end(0)) }
  expect not @table.requests.trees.has_conflict(writing(0, Int.max_value()))
  expect @table.requests.is_empty() and @table.partners.is_empty()
}

test "it agrees with the model after every step" (steps: List<Step>) {
  var pair = Pair { table: LockTable() }
  for step in steps { pair.take_step(step) }
  pair.end_all()
}

const sampler = Sampler { min_size: 1, one_write_in: 3 }

// Generated lists of steps are short, so this one keeps a line of waiters going for longer.
test "it agrees with the model through a long, busy run" (seed: u32) {
  var rng = random.new(seed), pair = Pair { table: LockTable() }
  may_skip = each(false, true)
  for _ in 0..200 {
    pick = u8(rng.below(256))
    pair.take_step(match rng.below(9) {
      _ if pair.tickets.size > 10 => :end(pick)
      _ if may_skip and rng.below(5) == 0 => :ask_for_free_part(sampler.spans(edit rng)[0])
      0 | 1 => :ask(sampler.spans(edit rng))
      2 => :ask_if_free(sampler.spans(edit rng))
      3 | 4 => :release(pick, sampler.range(edit rng))
      5 | 6 => :downgrade(pick, sampler.range(edit rng))
      7 => :split_off(pick, sampler.range(edit rng))
      else => :end(pick)
    })
  }

  pair.end_all()
}

// Short ranges make long chains, where long ones would mostly conflict directly.
test "it agrees with the model through a long run of growths" (seed: u32) {
  var rng = random.new(seed), pair = Pair { table: LockTable() }
  for _ in 0..150 {
    pick = u8(rng.below(256))
    wanted = sampler.spans(edit rng).first_items(2).map(span => SmallSpan {
      edges: SmallRange {
        ..span.edges,
        other: min(span.edges.other, span.edges.one + 1 + seed % 3),
      },
      mode: Mode.all[rng.below(2)],
    })

    pair.take_step(match rng.below(12) {
      _ if pair.tickets.size > 12 => :end(pick)
      0..=2 => :ask(wanted)
      3..=6 => :grow(pick, wanted, rng.below(4) > 0)
      7 => :absorb(pick)
      8 => :release(pick, sampler.range(edit rng))
      9 => :downgrade(pick, sampler.range(edit rng))
      10 => :split_off(pick, sampler.range(edit rng))
      else => :end(pick)
    })
  }

  pair.end_all()
}

test "a lock absorbs thousands of ranges that lie among its own" {
  count = each(1000, 3000)
  var table = LockTable()
  lock = table.ask(List.filled_by(count, n => reading(4 * n, 4 * n + 2)))
  gained = List.filled_by(count, n => writing(4 * n + 1, 4 * n + 3))
  table.absorb(lock, try table.grow(lock, Footprint(gained), false))
  expect table.held(lock).spans()
    == gained.flat_map(span => [reading(span.range.start - 1, span.range.start), span])
}

test "a growth passes a chain that leads through a request for thousands of ranges" {
  var table = LockTable()
  lock = table.ask([writing(0, 1)])
  _ = table.ask(List.filled_by(1001, n => writing(2 * n, 2 * n + 1)))
  _ = table.ask([writing(2 * each(1, 1000), 10_000)])
  expect table.grow(lock, Footprint([writing(9000, 9001)]), false) is not none
}
