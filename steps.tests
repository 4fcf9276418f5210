// The tests of whole calls that have to see their steps or the package's constants. Those that need
// only what a user has are in tests/.
//
// Some compare the calls with the model. Each of the model's bytes stands for `unit` real ones, so
// the same requests fall in one block, cross the edges of several, or are wide.

import cores
import random { Rng }
import sim
import ./model { Model }
import ./samples { Sampler, SmallSpan, buffer_size, byte_modes, is_tidy }
import ./tests/helpers { Timer, is_free }

const units = [1, striping.block_size / 2 + 1, striping.max_narrow_size / 3]
const sampler = Sampler { min_size: 0, one_write_in: 2 }

with Locks = new()

fn scale(range: Range, unit: Int) -> Range {
  Range { start: range.start * unit, end: range.end * unit }
}

// A call on the request called `name`, with its answer.
type Call =
  | ask(List<Span>, Bool)
  | try_to_ask(List<Span>, Bool)
  | take_free(Span, List<Mode?>)
  | is_granted(Bool)
  | release(Range)
  | downgrade(Range)
  | shrink(Range)
  | split_off(Range, Int)
  | held(List<Mode?>)
  | grow(List<Span>, Int?, Bool)  // It has the growth's name, or none for a deadlock.
  | try_to_grow(List<Span>, Bool)
  | absorb
  | unlock

data Event { name: Int, call: Call }

type Named { name: Int, lock: Lock, is_granted: Bool, grows: Int? = none }

type Caller {
  rng: Rng,
  unit: Int,
  is_crowded: Bool,
  may_grow: Bool,
  may_skip: Bool,
  last_name: Int,
  requests: List<Named> = [],
}

// Makes a random call. It never waits, but asks later whether a request has been granted.
fn Caller.call(edit self, most_requests: Int, may_shrink: Bool) -> Event {
  if @rng.below(most_requests) >= @requests.size { return @ask() }

  (picked, choice) = (@rng.below(@requests.size), @rng.below(7))

  // A growing lock can only be dropped, as it would be by a stop.
  growth = @requests.find_where(each => each.grows == @requests[picked].name)
  index = if choice > 0 { growth else picked } else { picked }
  name = @requests[index].name
  call = if choice < 2 {
    _ = @requests.remove(index)
    Call.unlock
  } else if @requests[index].is_granted and @requests[index].grows is not none {
    @finish_growth(index)
  } else if @requests[index].is_granted {
    if @may_grow and choice > 3 { @grow(index) } else { @use_lock(index, may_shrink) }
  } else {
    @requests[index].is_granted = Locks.is_granted(central, @requests[index].lock.key.id)
    :is_granted(@requests[index].is_granted)
  }

  Event { name, call }
}

fn Caller.ask(edit self) -> Event {
  small = sampler.spans(edit @rng).map(SmallSpan.span)
  scaled = small.map(span => Span { ..span, range: scale(span.range, @unit) })

  // Repeats and empty spans mean nothing to the model. But they fill a stripe's recent pieces, so
  // that edits run out of room, and locks move to the trees.
  repeats = if @is_crowded and @rng.below(3) == 0 { 1 + @rng.below(32) } else { 1 }
  wanted = List.filled_by(repeats * scaled.size, n => scaled[n % scaled.size])
  if @is_crowded and @rng.below(4) == 0 { settle_stripe_of(@rng.below(buffer_size) * @unit) }
  if @may_skip and @rng.below(3) == 0 {
    lock = acquire_free(scaled[0])
    got = bytes_held(lock, @unit)
    return Event { name: @keep(lock, true), call: :take_free(small[0], got) }
  }

  if @rng.below(2) == 0 {
    lock = try_acquire(wanted) else return Event { name: 0, call: :try_to_ask(small, false) }
    return Event { name: @keep(lock, true), call: :try_to_ask(small, true) }
  }

  (lock, decision) = (claim_pieces(wanted), Decision.granted) catch _ { arbitrate(wanted, true) }
  Event { name: @keep(lock, decision is :granted), call: :ask(small, decision is :granted) }
}

fn Caller.grow(edit self, index: Int) -> Call {
  small = sampler.spans(edit @rng).map(SmallSpan.span)
  wanted = small.map(span => Span { ..span, range: scale(span.range, @unit) })
  if @rng.below(3) == 0 {
    return :try_to_grow(small, @requests[index].lock.try_grow(wanted))
  }

  hand_over(@requests[index].lock.key)
  (growth, decision) = arbitrate(wanted, true, @requests[index].lock.key)
  if decision is :refused { return :grow(small, none, false) }

  :grow(small, @keep(growth, decision is :granted, @requests[index].name), decision is :granted)
}

fn Caller.finish_growth(edit self, index: Int) -> Call {
  var growth = @requests.remove(index)
  edit named = @requests.first_where(each => each.name == growth.grows) else return :unlock
  absorb(edit named.lock, take growth.lock)
  :absorb
}

fn settle_stripe_of(byte: Int) {
  _ = List.filled_by(25, _ => try_acquire([reading(byte, byte)]))
}

fn Caller.use_lock(edit self, index: Int, may_shrink: Bool) -> Call {
  small = sampler.range(edit @rng).range()
  Range { start, end } = scale(small, @unit)
  edit lock = @requests[index].lock
  match @rng.below(5) {
    0 => {
      lock.release(start, end)
      :release(small)
    }
    1 => {
      lock.downgrade(start, end)
      :downgrade(small)
    }
    2 if may_shrink => {
      lock.shrink_to(start, end)
      :shrink(small)
    }
    3 => {
      part = lock.split_off(start, end)
      :split_off(small, @keep(part, true))
    }
    else => :held(bytes_held(lock, @unit))
  }
}

fn bytes_held(lock: Lock, unit: Int) -> List<Mode?> {
  held = lock.held()
  unscaled = held.map(span => Span {
    ..span,
    range: Range { start: span.range.start / unit, end: span.range.end / unit },
  })

  expect is_tidy(held)
    and unscaled.map(span => scale(span.range, unit)) == held.map(span => span.range)
  byte_modes(unscaled)
}

fn Caller.keep(edit self, take lock: Lock, is_granted: Bool, grows: Int? = none) -> Int {
  @last_name += 1
  @requests.push(Named { name: @last_name, lock, is_granted, grows })
  @last_name
}

// The names are in the order of the model's requests.
data Replay { model: Model = Model {}, names: List<Int> = [] }

// Makes the call on the model, and returns whether that gives the same answer.
fn Replay.agrees_with(edit self, event: Event) -> Bool {
  index = @names.find(event.name) else @names.size
  match event.call {
    :ask(wanted, is_granted) | :try_to_ask(wanted, is_granted) => {
      @model.add(wanted)
      is_free = @model.blockers(index) == 0
      if event.call is :try_to_ask(_, false) {
        _ = @model.requests.pop()
      } else {
        @names.push(event.name)
      }

      return is_granted == is_free
    }
    :take_free(wanted, got) => {
      @model.add_free(wanted)
      @names.push(event.name)
      return got == @model.requests[index].bytes
    }
    :is_granted(is_granted) => return is_granted == (@model.blockers(index) == 0)
    :held(bytes) => return bytes == @model.requests[index].bytes
    :release(range) => @model.release(index, range)
    :downgrade(range) => @model.downgrade(index, range)
    :shrink(range) => {
      @model.split_off(index, range)
      @model.requests.remove(index)
    }
    :split_off(range, part) => {
      @model.split_off(index, range)
      @names.insert(index + 1, part)
    }
    :grow(wanted, name, is_granted) => {
      if not @model.grow(index, wanted) { return name is none }

      @names.push(name else return false)
      return is_granted == (@model.blockers(@names.size - 1) == 0)
    }
    :try_to_grow(wanted, has_grown) => {
      if not @model.grow(index, wanted) { return not has_grown }

      is_free = @model.blockers(@names.size) == 0
      if is_free { @model.absorb(@names.size) } else { _ = @model.requests.pop() }
      return has_grown == is_free
    }
    :absorb => {
      @model.absorb(index)
      @names.remove(index)
    }
    :unlock => {
      @model.requests.remove(index)
      @names.remove(index)
    }
  }

  true
}

// Only a claim shows that no mark is left, since the arbiter would see through one.
fn expect_no_marks(unit: Int) {
  for byte in 0..buffer_size {
    wanted = [writing(byte * unit, (byte + 1) * unit)]
    expect try_acquire(wanted) is not none  // This takes down the fence.
    expect claim_pieces(wanted) succeeds
  }
}

test "every call gives the model's answer" (seed: u32) {
  var caller = Caller {
    rng: random.new(seed),
    unit: units[seed % 3],
    is_crowded: each(false, true),
    may_grow: each(false, true),
    may_skip: each(false, true),
    last_name: 0,
  }

  var replay = Replay {}
  for _ in 0..300 {
    expect replay.agrees_with(caller.call(2 + Int(seed / 3 % 12), true))
  }

  caller.requests.clear()
  expect_no_marks(caller.unit)
}

test "a holder is reported to the arbiter by the first request that meets it, and by no other" {
  _holder = acquire([writing(0, 10)])
  if each(true, false) { settle_stripe_of(0) }
  _first = if each(true, false) {
    arbitrate([reading(0, 10)], true).0
  } else {
    acquire_free(reading(0, 10))
  }

  expect Locks.freeze.calls.size == 1
  _second = arbitrate([reading(0, each(10, 1 << 30))], true)
  expect Locks.freeze.calls.size == 1
}

test "a try that's refused by a plain holder reports no holders to the arbiter" {
  _readers = List.filled_by(100, _ => acquire([reading(0, 10)]))
  expect try_acquire([writing(0, each(10, 1 << 30))]) is none
  expect Locks.begin never called
}

test "wide requests involve the holders in their way, and none of those between them" {
  (low, high) = (writing(0, 3 << 20), Span { ..writing(9 << 20, 12 << 20), mode: each(Mode.all) })
  _pages =
    List.filled_by(100, n => acquire([reading((4 << 20) + n * 8192, (4 << 20) + n * 8192 + 4096)]))
  _locks: List<Lock> = if each(true, false) {
    [acquire([low, high])]
  } else {
    [acquire([low]), acquire([high])]
  }

  expect Locks.freeze never called

  // These are inside the fence, but the holder in their way hasn't been reported yet.
  expect try_acquire([reading(3 << 20, 9 << 20)]) is not none
  expect arbitrate([writing((4 << 20) + 99 * 8192, 9 << 20)], false).1 is :refused
  expect Locks.freeze.calls.size == 1
}

test "a wide request doesn't visit the stripes again for bytes that have been swept" {
  acquire([reading(0, 4 << 20), writing(4 << 20, 8 << 20)]).unlock()
  acquire([reading(1, 8 << 20)]).unlock()
  expect Locks.sweep.calls.size == stripe_count
}

test "the fence turns away nothing beyond the wide ranges that are still held" (seed: u32) {
  var rng = random.new(seed), locks = List<Lock>()
  (unit, most_locks) = (striping.max_narrow_size + 1, [3, 12, 40][seed % 3])
  for _ in 0..80 {
    if rng.below(most_locks + 1) < locks.size / 2 {
      _ = locks.swap_remove(rng.below(locks.size))
    } else {
      (at, mode) =
        (1 + rng.below(100), if rng.below(8) == 0 { Mode.exclusive } else { Mode.shared })
      range = scale(Range { start: at, end: at + 1 + rng.below(3) }, unit)
      if try_acquire([Span { range, mode }]) is some(lock) { locks.push(lock) }
    }

    held = locks.flat_map(lock => lock.held())
    first = held.map(span => span.range.start).min() else unit
    last = held.map(span => span.range.end).max() else unit
    var outside: List<Span> = [writing(first - 1, first), writing(last, last + 1)]
    if held.all(span => span.mode is :shared) { outside.push(reading(first, first + 1)) }

    expect try_acquire(outside) is not none  // This moves the fence.
    expect claim_pieces(outside) succeeds
  }
}

test "a request for hundreds of ranges gets all of them, or none" {
  size = each(1, striping.block_size, striping.max_narrow_size + 1)
  wanted = List.filled_by(300, n => writing(2 * n * size, (2 * n + 1) * size))
  taken = wanted[each(0, 150, 299)].range.end - 1
  reader = acquire([reading(taken, taken + 1)])
  expect arbitrate(wanted, false).1 is :refused
  reader.unlock()

  lock = try try_acquire(wanted)
  expect lock.held() == wanted
  for span in wanted {
    end = span.range.end
    expect try_acquire([reading(end - 1, end)]) is none
    expect try_acquire([writing(end, end + 1)]) is not none
  }
}

test "bytes that are released through the arbiter can then be claimed without it" {
  var lock = arbitrate([writing(0, 30)], true).0
  if each(true, false) { settle_stripe_of(0) }
  lock.release(10, 20)
  lock.downgrade(20, 30)
  expect claim_pieces([writing(10, 20), reading(20, 30)]) succeeds
}

test "taking what's free involves only the holders in its way, and with none, not the arbiter" {
  _others = [
    acquire([reading(0, 10)]),
    acquire([writing(20, 30)]),
    acquire([writing(1 << 30, (1 << 30) + 1)]),
  ]
  acquire_free(reading(0, 20)).unlock()
  expect Locks.begin never called
  acquire_free(reading(0, each(100, 1 << 30))).unlock()
  expect Locks.freeze.calls.size == 1
}

test "bytes that a lock skipped can be claimed without the arbiter, unless it has fenced them in" {
  busy = writing(0, each(10, 3 * striping.block_size))
  other = acquire([busy])
  _lock = acquire_free(reading(0, each(1 << 20, 1 << 30)))
  other.unlock()
  expect try_acquire([busy]) is not none  // This moves the fence.
  expect claim_pieces([busy]) succeeds
}

test "a waiter is woken if another request is the first to tell the arbiter of its blocker's end" {
  sim.set_max_delay(0ms)
  holder = acquire([writing(0, 20)])

  // This request meets the holder, and then stalls until the holder is halfway through its unlock.
  (key, fence, _) = Locks.begin(central, StripeSet.only(stripe_of(0)), [])
  _stalled = Lock { key }
  expect Locks.mark(stripe_of(0), key.id, [writing(10, 20)], fence) == [holder.key.id]
  start = Clock.monotonic()
  _ = tasks.all(
    () => acquire([writing(0, 10)], 60s).unlock(),
    () => {
      _ = tasks.sleep(1s)
      expect not Locks.try_end(stripe_of(0), holder.key)
      stranger = Stranger { id: holder.key.id, held: freeze(holder.key.id) }
      if each(true, false) {
        expect Locks.decide(central, key.id, Footprint([writing(10, 20)]), [stranger], true, none)
          is :granted
      } else {
        expect Locks.grant_free_part(central, key.id, writing(10, 20), [stranger])
          .spans()
          .is_empty()
      }
    },
  )

  expect Clock.monotonic() - start == 1s
}

test "a wake that comes late doesn't reach the next waiter" {
  sim.set_max_delay(0ms)
  held = arbitrate([writing(0, 10)], true)
  first = held.0
  var second = arbitrate([writing(20, 30)], true).0

  // The first holder stalls before its wake, and its waiter sees the grant without it, and leaves.
  (waiter, _) = arbitrate([writing(0, 10)], true)
  late = Locks.end(central, first.key)
  waiter.unlock()
  _ = tasks.all(
    () => {
      _ = tasks.sleep(1s)
      Locks.wake(uncontended, late)
      _ = tasks.sleep(1s)
      second.release(20, 30)
    },
    () => acquire([writing(20, 30)]).unlock(),
  )

  expect Locks.is_granted.calls.map(call => call.result) == [false, true]
}

type WayOut = unlock | drop | release | shrink | downgrade | split_off | time_out | grow

// The ballast has the holder stopped before its call, at some step of it, or not at all.
test "however a thread lets go, and wherever a limit stops it, all of its waiters are woken" (
  way_out: WayOut,
  ballast: u8,
) {
  timer = Timer()
  sim.allow_panics(1)
  waiters = each(3, max_late_wakes, 5000)
  _reader = acquire([reading(10, 20)])
  (_, granted_at) = tasks.all(
    () => tasks.isolated(limits: tasks.Limits { memory: 32 << 10 }, () => {
      var lock = acquire([writing(0, if way_out is :time_out { 20 } else { 10 })], 2s) catch _ {
        return
      }

      _ = tasks.sleep(2s)
      used = List.filled(160 * Int(ballast), u8(0))
      match way_out {
        :unlock => lock.unlock()
        :release => lock.release(0, 10)
        :shrink => lock.shrink_to(5, 10)
        :downgrade => lock.downgrade(0, 10)
        :split_off => lock.split_off(0, 5).unlock()
        :grow => lock.grow([writing(0, 10), writing(20, 1 << 20)])
        :drop | :time_out => {}
      }

      expect used.all(byte => byte == 0)
    }) catch tasks.StopReport(_) {},
    () => tasks.map_index(waiters, _ => timer.hold(1, [reading(0, 5)])),
  )

  expect granted_at.all(second => second == 2)
  expect is_free([writing(0, 10)])
}

type Counter { count: Int = 0 }

locked port Ticks = Counter { next }

fn Counter.next(edit self) -> Int {
  @count += 1
  @count
}

data Timed { start: Int, event: Event, end: Int }

// Whether the calls that are left could have happened one at a time, each between its start and its
// end. `done` says how many of each core's calls the model has made.
fn has_an_order(replay: Replay, histories: [List<Timed>], done: List<Int>) -> Bool {
  next = List.filled_by(histories.size, core => histories[core].get(done[core]))
  first_end = next.filter_map(timed => timed?.end).min() else return true
  for core, each in next {
    var after = copy replay, done_after = copy done
    done_after[core] += 1
    if each is some(timed) and timed.start < first_end and after.agrees_with(timed.event) {
      if has_an_order(after, histories, done_after) { return true }
    }
  }

  false
}

// A shrink is left out, since it's several releases.
test "calls on several cores give the model's answers for some order of them" (seed: u32)
    with Ticks = Counter {} {
  (unit, is_crowded, may_grow) = (units[seed % 3], each(false, true), each(false, true))
  may_skip = each(false, true)
  simulate(only: [], () => {
    histories = cores.map([0, 1, 2], core => {
      var caller = Caller {
        rng: random.stream(seed, core),
        unit,
        is_crowded,
        may_grow,
        may_skip,
        last_name: 100 * core,
      }

      var history = List<Timed>()
      for _ in 0..if may_grow { 8 } else { 5 } {
        history.push(Timed { start: Ticks.next(), event: caller.call(2, false), end: Ticks.next() })
      }

      while caller.requests.pop() is some(request) {
        (start, event) = (Ticks.next(), Event { name: request.name, call: :unlock })
        _ = take request
        history.push(Timed { start, event, end: Ticks.next() })
      }

      history
    })

    expect has_an_order(Replay {}, histories, [0, 0, 0])
    expect_no_marks(unit)
  })
}
