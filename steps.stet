// The steps of each call. It tries the stripes of its own bytes first, and then the arbiter.
//
// A step holds one internal lock, and never waits for another thread's next step. An `atomic` block
// would be slower, and would keep callers from using a Lock in a shared type or in such a block.
//
// Marks go on before a request is granted or queued, and come off after it has let go, so they
// always cover it. A call takes effect at a single step, in its request's home or in the arbiter.

part of rangelock

// A request with more spans than this goes straight to the arbiter.
const max_claimed_spans = 32

// Stands in for a Lock while its pieces are being claimed, in case the thread is stopped.
unique type Attempt { key: Key } cleanup end_request(key)

// Grants a request if no mark is in its way.
inline fn claim_pieces(wanted: [Span]) -> Lock fails Refusal {
  // There's no lock until each of its bytes has been granted by that byte's own stripe.
  claim every byte: Offset, mode: Mode {
    if succeeds and has_byte(wanted, byte, mode) {
      was_first_claim(byte, mode) or was_later_claim(byte, mode)
    }
  }

  if wanted is [span] and is_one_piece(span.range) {
    return Lock { key: Locks.claim_first(stripe_of(span.range.start), span, :sole) }
  }

  claim_one_by_one(wanted)
}

fn claim_one_by_one(wanted: [Span]) -> Lock fails Refusal {
  claim every byte: Offset, mode: Mode {
    if succeeds and has_byte(wanted, byte, mode) {
      (was_first_claim(byte, mode) or was_later_claim(byte, mode))
        and result.key.stripes.includes(stripe_of(byte))
    }
  }

  leading = wanted.first() else no_bytes
  if wanted.size > max_claimed_spans or is_wide(leading) { fail :unsuited }

  home = stripe_of(leading.range.start)
  key = Locks.claim_first(home, first_piece(leading), :pending)
  attempt = Attempt { key: Key { ..key, stripes: StripeSet.full() } }
  var stripes = StripeSet.only(home), refusal: Refusal? = none
  claim_rest(key, wanted, edit stripes) catch why { refusal = why }

  // After a refusal, dropping this gives back the pieces that were claimed.
  lock = Lock { key: Key { ..key, stripes } }
  attempt.cancel_cleanup()
  if refusal is some(why) { fail why }

  Locks.commit(home, key.id, stripes)
  lock
}

// Claims every piece but the first, and adds their stripes to `stripes`.
fn claim_rest(key: Key, wanted: [Span], edit stripes: StripeSet) fails Refusal {
  claim every at: StripeNumber {
    if (old stripes).includes(at) { stripes.includes(at) }
  }

  claim every byte: Offset, mode: Mode {
    if succeeds and has_byte(wanted, byte, mode) { is_claimed(wanted, stripes, byte, mode) }
  }

  for index, span in wanted {
    if is_wide(span) { fail :unsuited }

    for piece in pieces_of(span) {
      invariant every byte: Offset, mode: Mode {
        if has_byte(wanted[..index], byte, mode)
            or (span.range.start <= byte < _rest.rest.range.start and mode == span.mode) {
          is_claimed(wanted, stripes, byte, mode)
        }
      }

      if index == 0 and piece.range.start == span.range.start { continue }

      at = stripe_of(piece.range.start)
      Locks.claim_next(at, key.id, piece, stripes.includes(at))
      stripes.add(at)
    }
  }
}

// Marks a request's pieces, and has the arbiter decide it along with the holders that they met.
//
// If it `grows` a lock, that has to have been handed over. The growth is a Lock of its own until
// it's absorbed, so dropping it withdraws it.
fn arbitrate(wanted: [Span], may_wait: Bool, grows: Key? = none) -> (Lock, Decision) {
  footprint = Footprint(wanted)
  (lock, strangers, met) = inquire(footprint.spans())
  decision = Locks.decide(central, lock.key.id, footprint, strangers, may_wait, grows)
  for (id, at) in met { Locks.note_known(at, id) }
  (lock, decision)
}

// The whole span is marked until the arbiter has decided, so that it sees every byte at one moment.
// The marks then come off the skipped bytes, which would otherwise send requests to the arbiter.
fn arbitrate_free_part(wanted: Span) -> Lock {
  (lock, strangers, met) = inquire([wanted])
  skipped = Locks.grant_free_part(central, lock.key.id, wanted, strangers)
  for (id, at) in met { Locks.note_known(at, id) }
  for span in skipped.spans() {
    for at in lock.key.stripes.intersection(StripeSet.covering(span.range)).numbers() {
      Locks.weaken_marks(at, lock.key.id, span.range, :release)
    }
  }

  lock
}

// Begins a request, and marks or fences its bytes. Also returns the strangers in its way, and where
// it met each.
inline fn inquire(wanted: [Span]) -> (Lock, List<Stranger>, List<(RequestId, StripeNumber)>) {
  spread = Spread(wanted)
  (key, fence, unswept) = Locks.begin(central, spread.stripes, spread.wide)
  lock = Lock { key }

  var met = List<(RequestId, StripeNumber)>()
  for at in spread.stripes.numbers() {
    pieces = spread.pieces_in(at, wanted)
    for id in Locks.mark(at, key.id, pieces, fence) { met.push((id, at)) }
  }

  if not unswept.is_empty() {
    for at in StripeSet.full().numbers() {
      for id in Locks.sweep(at, unswept, fence) { met.push((id, at)) }
    }
  }

  met.sort()
  met.dedup()
  strangers =
    met.chunks_by(((id, _)) => id).map(same => Stranger { id: same[0].0, held: freeze(same[0].0) })
  (lock, strangers, met)
}

fn wait_for_grant(key: Key, decision: Decision, timeout: Duration) {
  if decision is :queued(signal)
      and not signal.wait_until(timeout, () => Locks.is_granted(central, key.id)) {
    fail tasks.cancel_reason() else :timed_out
  }
}

// A stop drops the lock and its growth in either order. So both have the marks before the arbiter
// moves the bytes, and the lock's key names the new stripes before it has marks there.
fn absorb(edit lock: Lock, take growth: Lock) {
  claim before Locks.absorb(_, _, _) {
    every at: StripeNumber {
      if (old growth).key.stripes.includes(at) { Locks.copy_marks(at, _, _) returned _ }
    }
  }

  key = Key { ..lock.key, stripes: lock.key.stripes.union(growth.key.stripes) }
  replace(edit lock, Lock { key }).cancel_cleanup()
  for at in growth.key.stripes.numbers() { Locks.copy_marks(at, growth.key.id, key.id) }
  Locks.absorb(central, key.id, growth.key.id)
}

// Freezes a request in all of its stripes, and returns what it holds, or none if it has ended.
fn freeze(id: RequestId, start: Offset? = none) -> Footprint? {
  (stripes, at_home) = try Locks.freeze(home_of(id), id, start)
  var held = at_home
  for at in stripes.numbers() {
    if at != home_of(id) { held.extend((try Locks.freeze(at, id, none)).1) }
  }

  Footprint(held)
}

// Whether a request would certainly have to wait. If this can't tell, the arbiter can.
fn is_surely_blocked(wanted: [Span]) -> Bool {
  wanted.any(
    span => StripeSet.covering(span.range).numbers().any(at => Locks.has_holder_in_way(at, span))
  )
}

// Building Wakes copies its signals, and a thread that has passed a limit may use only about 32 KB
// more. With a long list, it would be stopped before there was a Wakes to clean up. So the arbiter
// wakes those itself, in a step that can't be stopped.
const max_late_wakes = 256

type LateWakes = List<tasks.Notify> where it.size <= max_late_wakes

// Wakes threads when it's dropped, even if its own is stopped first.
unique type Wakes { signals: LateWakes } cleanup Locks.wake(uncontended, signals)

fn end_request(key: Key) {
  home = home_of(key.id)
  if home != central and Locks.try_end(home, key) {
    for at in key.stripes.without(home).numbers() { Locks.unmark(at, key.id, key.start) }
  } else {
    _wakes = Wakes { signals: Locks.end(central, key) }
    for at in key.stripes.numbers() { Locks.unmark(at, key.id, key.start) }
  }
}

fn weaken(key: Key, range: Range, how: Weakening) {
  touched = key.stripes.intersection(StripeSet.covering(range))
  if was_claimed(key)
      and touched.single() is some(at)
      and Locks.try_edit(at, key, range, :weaken(how)) {
    return
  }

  hand_over(key)
  _wakes = Wakes { signals: Locks.weaken(central, key, range, how) }
  for at in touched.numbers() { Locks.weaken_marks(at, key.id, range, how) }
}

// Unlike the other calls, this is a series of releases.
fn shrink(key: Key, range: Range) {
  if was_claimed(key) and key.stripes.numbers().all(at => Locks.try_edit(at, key, range, :shrink)) {
    return
  }

  weaken(key, Range { start: 0, end: range.start }, :release)
  weaken(key, Range { start: range.end, end: Int.max_value() }, :release)
}

fn split(key: Key, range: Range) -> Lock {
  stripes = key.stripes.intersection(StripeSet.covering(range))
  if was_claimed(key)
      and stripes.single() is some(at)
      and Locks.try_split_off(at, key, range) is some(id) {
    return Lock { key: Key { ..key, id, stripes } }
  }

  hand_over(key)
  part = Lock { key: Key { ..key, id: Locks.split_off(central, key, range), stripes } }
  for at in stripes.numbers() { Locks.split_marks(at, key.id, range, part.key.id) }
  part
}

fn held_spans(key: Key) -> List<Span> {
  if was_claimed(key) and claimed_pieces(key) is some(pieces) { return Footprint(pieces).spans() }

  hand_over(key)
  Locks.held(central, key)
}

// Returns none if any of them is frozen.
fn claimed_pieces(key: Key) -> List<Span>? {
  var pieces = List<Span>()
  for at in key.stripes.numbers() { pieces.extend(try Locks.try_held(at, key)) }
  pieces
}

fn was_claimed(key: Key) -> Bool { home_of(key.id) != central }

// Makes sure that the caller's own request has been admitted to the arbiter.
fn hand_over(key: Key) {
  if not was_claimed(key) or Locks.knows(central, key) { return }

  held = freeze(key.id, key.start) else panic("a request that has a Lock hasn't ended")
  Locks.admit(central, key.id, held)
}

// The claims above are written in these terms.

spec fn was_first_claim(byte: Offset, mode: Mode) -> Bool {
  any Locks.claim_first(at, piece, _) returned _ {
    at == stripe_of(byte) and is_in(piece.range, byte) and piece.mode == mode
  }
}

spec fn was_later_claim(byte: Offset, mode: Mode) -> Bool {
  any Locks.claim_next(at, _, piece, _) returned _ {
    at == stripe_of(byte) and is_in(piece.range, byte) and piece.mode == mode
  }
}

// Whether the byte is in the request's first piece, or else has been claimed since.
spec fn is_claimed(wanted: [Span], stripes: StripeSet, byte: Offset, mode: Mode) -> Bool {
  first = first_piece(wanted.first() else no_bytes)
  (is_in(first.range, byte) and first.mode == mode)
    or (was_later_claim(byte, mode) and stripes.includes(stripe_of(byte)))
}
