// Compares whole calls with the model. Each of the model's bytes stands for `unit` real ones, so
// the same requests fall in one block, cross the edges of several, or are wide.

import cores
import random { Rng }
import ./model { Model }
import ./samples { buffer_size, byte_modes, is_tidy }

const units = [1, striping.block_size / 2 + 1, striping.max_narrow_size / 3]

with Locks = new()

fn scale(range: Range, unit: Int) -> Range {
  Range { start: range.start * unit, end: range.end * unit }
}

fn random_range(edit rng: Rng) -> Range {
  start = rng.below(buffer_size)
  Range { start, end: min(start + rng.below(6), buffer_size) }
}

fn random_spans(edit rng: Rng) -> List<Span> {
  List.filled_by(1 + rng.below(3), _ => Span {
    range: random_range(edit rng),
    mode: if rng.below(2) == 0 { :exclusive } else { :shared },
  })
}

// A call on the request called `name`, with its answer.
type Call =
  | ask(List<Span>, Bool)
  | try_to_ask(List<Span>, Bool)
  | is_granted(Bool)
  | release(Range)
  | downgrade(Range)
  | shrink(Range)
  | split_off(Range, Int)
  | held(List<Mode?>)
  | unlock

data Event { name: Int, call: Call }

type Named { name: Int, lock: Lock, is_granted: Bool }
type Caller { rng: Rng, unit: Int, last_name: Int, requests: List<Named> = [] }

// Makes a random call. It never waits, but asks later whether a request has been granted.
fn Caller.call(edit self, most_requests: Int, may_shrink: Bool) -> Event {
  if @rng.below(most_requests) >= @requests.size { return @ask() }

  index = @rng.below(@requests.size)
  name = @requests[index].name
  choice = @rng.below(7)
  call = if choice < 2 {
    _ = @requests.remove(index)
    Call.unlock
  } else if @requests[index].is_granted {
    @use_lock(index, may_shrink)
  } else {
    @requests[index].is_granted = Locks.is_granted(central, @requests[index].lock.key)
    :is_granted(@requests[index].is_granted)
  }

  Event { name, call }
}

fn Caller.ask(edit self) -> Event {
  small = random_spans(edit @rng)
  wanted = small.map(span => Span { ..span, range: scale(span.range, @unit) })
  if @rng.below(2) == 0 {
    lock = try_acquire(wanted) else return Event { name: 0, call: :try_to_ask(small, false) }
    return Event { name: @keep(lock, true), call: :try_to_ask(small, true) }
  }

  (lock, decision) = (claim_pieces(wanted), Decision.granted) catch _ { arbitrate(wanted, true) }
  Event { name: @keep(lock, decision is :granted), call: :ask(small, decision is :granted) }
}

fn Caller.use_lock(edit self, index: Int, may_shrink: Bool) -> Call {
  small = random_range(edit @rng)
  Range { start, end } = scale(small, @unit)
  edit lock = @requests[index].lock
  match @rng.below(5) {
    0 => {
      lock.release(start, end)
      :release(small)
    }
    1 => {
      lock.downgrade(start, end)
      :downgrade(small)
    }
    2 if may_shrink => {
      lock.shrink_to(start, end)
      :shrink(small)
    }
    3 => {
      part = lock.split_off(start, end)
      :split_off(small, @keep(part, true))
    }
    else => {
      held = lock.held()
      unscaled = held.map(span => Span {
        ..span,
        range: Range { start: span.range.start / @unit, end: span.range.end / @unit },
      })

      expect is_tidy(held)
        and unscaled.map(span => scale(span.range, @unit)) == held.map(span => span.range)
      :held(byte_modes(unscaled))
    }
  }
}

fn Caller.keep(edit self, take lock: Lock, is_granted: Bool) -> Int {
  @last_name += 1
  @requests.push(Named { name: @last_name, lock, is_granted })
  @last_name
}

// The names are in the order of the model's requests.
data Replay { model: Model = Model {}, names: List<Int> = [] }

// Makes the call on the model, and returns whether that gives the same answer.
fn Replay.agrees_with(edit self, event: Event) -> Bool {
  index = @names.find(event.name) else @names.size
  match event.call {
    :ask(wanted, is_granted) | :try_to_ask(wanted, is_granted) => {
      @model.add(wanted)
      is_free = @model.blockers(index) == 0
      if event.call is :try_to_ask(_, false) {
        _ = @model.requests.pop()
      } else {
        @names.push(event.name)
      }

      return is_granted == is_free
    }
    :is_granted(is_granted) => return is_granted == (@model.blockers(index) == 0)
    :held(bytes) => return bytes == @model.requests[index].bytes
    :release(range) => @model.release(index, range)
    :downgrade(range) => @model.downgrade(index, range)
    :shrink(range) => {
      @model.split_off(index, range)
      @model.requests.remove(index)
    }
    :split_off(range, part) => {
      @model.split_off(index, range)
      @names.insert(index + 1, part)
    }
    :unlock => {
      @model.requests.remove(index)
      @names.remove(index)
    }
  }

  true
}

// Only a claim shows that no mark is left, since the arbiter would see through one.
fn expect_no_marks(unit: Int) {
  for byte in 0..buffer_size {
    wanted = [writing(byte * unit, (byte + 1) * unit)]
    expect try_acquire(wanted) is not none  // This takes down the fence.
    expect claim_pieces(wanted) succeeds
  }
}

test "every call gives the model's answer" (seed: u32) {
  var caller = Caller { rng: random.new(seed), unit: units[seed % 3], last_name: 0 }
  var replay = Replay {}
  for _ in 0..300 {
    expect replay.agrees_with(caller.call(2 + Int(seed / 3 % 12), true))
  }

  caller.requests.clear()
  expect_no_marks(caller.unit)
}

test "a holder is reported to the arbiter by the first request that meets it, and by no other" {
  _holder = acquire([writing(0, 10)])
  _first = arbitrate([reading(0, 10)], true)
  expect Locks.freeze.calls.size == 1
  _second = arbitrate([reading(0, each(10, 1 << 30))], true)
  expect Locks.freeze.calls.size == 1
}

test "wide requests involve the holders in their way, and none of those between them" {
  (low, high) = (writing(0, 3 << 20), Span { ..writing(9 << 20, 12 << 20), mode: each(Mode.all) })
  _pages =
    List.filled_by(100, n => acquire([reading((4 << 20) + n * 8192, (4 << 20) + n * 8192 + 4096)]))
  _locks: List<Lock> = if each(true, false) {
    [acquire([low, high])]
  } else {
    [acquire([low]), acquire([high])]
  }

  expect Locks.freeze never called

  // These are inside the fence, but the holder in their way hasn't been reported yet.
  expect try_acquire([reading(3 << 20, 9 << 20)]) is not none
  expect arbitrate([writing((4 << 20) + 99 * 8192, 9 << 20)], false).1 is :refused
  expect Locks.freeze.calls.size == 1
}

test "a wide request doesn't visit the stripes again for bytes that have been swept" {
  acquire([reading(0, 4 << 20), writing(4 << 20, 8 << 20)]).unlock()
  acquire([reading(1, 8 << 20)]).unlock()
  expect Locks.sweep.calls.size == stripe_count
}

type Counter { count: Int = 0 }

locked port Ticks = Counter { next }

fn Counter.next(edit self) -> Int {
  @count += 1
  @count
}

data Timed { start: Int, event: Event, end: Int }

// Whether the calls that are left could have happened one at a time, each between its start and its
// end. `done` says how many of each core's calls the model has made.
fn has_an_order(replay: Replay, histories: [List<Timed>], done: List<Int>) -> Bool {
  next = List.filled_by(histories.size, core => histories[core].get(done[core]))
  first_end = next.filter_map(timed => timed?.end).min() else return true
  for core, each in next {
    var after = copy replay, done_after = copy done
    done_after[core] += 1
    if each is some(timed) and timed.start < first_end and after.agrees_with(timed.event) {
      if has_an_order(after, histories, done_after) { return true }
    }
  }

  false
}

// A shrink is left out, since it's several releases.
test "calls on several cores give the model's answers for some order of them" (seed: u32)
    with Ticks = Counter {} {
  unit = units[seed % 3]
  simulate(only: [], () => {
    histories = cores.map([0, 1, 2], core => {
      var caller = Caller { rng: random.stream(seed, core), unit, last_name: 100 * core }
      var history = List<Timed>()
      for _ in 0..5 {
        history.push(Timed { start: Ticks.next(), event: caller.call(2, false), end: Ticks.next() })
      }

      while caller.requests.pop() is some(request) {
        (start, event) = (Ticks.next(), Event { name: request.name, call: :unlock })
        _ = take request
        history.push(Timed { start, event, end: Ticks.next() })
      }

      history
    })

    expect has_an_order(Replay {}, histories, [0, 0, 0])
    expect_no_marks(unit)
  })
}
