// The state behind `Locks`. It's a list of shards, and an operation's first argument picks one.
// Each shard's methods run one at a time, and none of them waits.

part of rangelock

// This shard is never edited, so any number of threads can be in it. It's for the steps that need
// no state, which then hold up nobody.
const uncontended = central + 1

// The central shard uses only its arbiter and signals, and each one before it only its stripe. It's
// unique, since a copy would grant the same bytes again, and would accept the original's keys.
pub unique port type Shard {
  stripe: Stripe,
  buffer: tasks.Notify,  // Nothing waits on this. It's here because no two buffers' are equal.
  arbiter: Arbiter,
  // That of the waiter in each slot of the arbiter's table. Each waiter gets a new one, since a
  // wake for the slot's last waiter may still be on its way.
  signals: List<tasks.Notify> = [],
}

// Names a request and its buffer. It has marks only in `stripes`, and a sole piece is at `start`.
pub type Key { buffer: tasks.Notify, id: RequestId, stripes: StripeSet, start: Offset = 0 }

fn new_shards() -> List<Shard> {
  buffer = tasks.Notify.new()
  List.filled_by(uncontended + 1, at => Shard {
    stripe: Stripe(at % stripe_count),
    buffer,
    arbiter: Arbiter(),
  })
}

// Another buffer's id could name a request here, and release bytes that someone is writing. So
// a method that may be the first to hear of a caller's lock takes its Key, and reads the id through
// this. The others take a bare id, which a shard has already checked or given out.
fn Shard.id_of(self, key: Key) -> RequestId {
  if key.buffer != @buffer { panic("a Lock was used under the Locks of another buffer") }
  key.id
}

// This is for a call that may end without giving its key to any other method.
internal fn Shard.check_buffer(self, _at: Int, key: Key) { _ = @id_of(key) }

// A stripe's operations, which stripe.stet describes.

internal fn Shard.claim_first(edit self, at: Int, piece: Span, state: State) -> Key fails Refusal {
  id = @stripe.claim_first(piece, state)
  Key { buffer: @buffer, id, stripes: StripeSet.only(at), start: piece.range.start }
}

internal fn Shard.claim_next(edit self, _at: Int, id: RequestId, piece: Span, is_repeat: Bool)
    fails Refusal {
  @stripe.claim_next(id, piece, is_repeat)
}

internal fn Shard.commit(edit self, _at: Int, id: RequestId, stripes: StripeSet) fails Refusal {
  @stripe.commit(id, stripes)
}

internal fn Shard.try_edit(edit self, _at: Int, key: Key, range: Range, how: Edit) -> Bool {
  @stripe.try_edit(@id_of(key), range, how)
}

internal fn Shard.try_split_off(edit self, _at: Int, key: Key, range: Range) -> RequestId? {
  @stripe.try_split_off(@id_of(key), range)
}

internal fn Shard.try_held(self, _at: Int, key: Key) -> List<Span>? {
  @stripe.try_held(@id_of(key), key.start)
}

internal fn Shard.try_end(edit self, _at: Int, key: Key) -> Bool {
  @stripe.try_end(@id_of(key), key.start)
}

internal fn Shard.has_holder_in_way(self, _at: Int, span: Span) -> Bool {
  @stripe.has_holder_in_way(span)
}

// Returns the strangers that are in the request's way in this stripe.
internal fn Shard.mark(
  edit self,
  _at: Int,
  id: RequestId,
  pieces: [Span],
  fence: Fence,
) -> List<RequestId> {
  @stripe.move_fence(fence)
  @stripe.mark(id, pieces)
  @stripe.freeze_strangers(pieces)
}

// Returns this stripe's strangers that are in the way of some wide spans, which the fence covers.
internal fn Shard.sweep(edit self, _at: Int, wide: [Span], fence: Fence) -> List<RequestId> {
  @stripe.move_fence(fence)
  @stripe.freeze_strangers(wide)
}

// Also returns the request's marks in this stripe.
internal fn Shard.freeze(
  edit self,
  _at: Int,
  id: RequestId,
  start: Offset?,
) -> (StripeSet, List<Span>)? {
  (try @stripe.freeze(id, start), @stripe.marks_of(id))
}

internal fn Shard.note_known(edit self, _at: Int, id: RequestId) { @stripe.note_known(id) }

internal fn Shard.weaken_marks(edit self, _at: Int, id: RequestId, range: Range, how: Weakening) {
  @stripe.weaken_marks(id, range, how)
}

internal fn Shard.split_marks(edit self, _at: Int, id: RequestId, range: Range, part: RequestId) {
  @stripe.split_marks(id, range, part)
}

internal fn Shard.copy_marks(edit self, _at: Int, growth: RequestId, lock: RequestId) {
  @stripe.copy_marks(growth, lock)
}

internal fn Shard.unmark(edit self, _at: Int, id: RequestId, start: Offset) {
  @stripe.unmark(id, start)
}

// The arbiter's operations, which arbiter.stet describes.

// Also returns the fence, and the spans to sweep.
internal fn Shard.begin(
  edit self,
  _at: Int,
  stripes: StripeSet,
  wide: [Span],
) -> (Key, Fence, List<Span>) {
  (id, unswept) = @arbiter.begin(wide)
  (Key { buffer: @buffer, id, stripes }, @arbiter.fence, unswept)
}

// A request that's `queued` waits on its signal.
internal type Decision = granted | queued(tasks.Notify) | refused

// This and `grant_free_part` wake threads under the lock. They have someone to wake only in a rare
// race, when a stranger that they report has ended and its own thread hasn't yet said so here. That
// isn't worth having every request return LateWakes.
internal fn Shard.decide(
  edit self,
  _at: Int,
  id: RequestId,
  take footprint: Footprint,
  strangers: [Stranger],
  may_wait: Bool,
  grows: Key?,
) -> Decision uses tasks {
  ticket = @arbiter.decide(
    id,
    footprint,
    strangers,
    may_wait,
    slot => @signals[slot].wake_all(),
    grows.map(lock => @id_of(lock)),
  ) else return :refused
  if @arbiter.is_granted(id) { return :granted }

  signal = tasks.Notify.new()
  @signals.grow_to(ticket.slot + 1, signal)
  @signals[ticket.slot] = signal
  :queued(signal)
}

// Returns the bytes that it skipped. It wakes threads as `decide` does.
internal fn Shard.grant_free_part(
  edit self,
  _at: Int,
  id: RequestId,
  wanted: Span,
  strangers: [Stranger],
) -> Footprint uses tasks {
  @arbiter.grant_free_part(id, wanted, strangers, slot => @signals[slot].wake_all())
}

internal fn Shard.absorb(edit self, _at: Int, lock: RequestId, growth: RequestId) {
  @arbiter.absorb(lock, growth)
}

internal fn Shard.is_granted(self, _at: Int, id: RequestId) -> Bool { @arbiter.is_granted(id) }

internal fn Shard.knows(self, _at: Int, key: Key) -> Bool { @arbiter.knows(@id_of(key)) }

internal fn Shard.admit(edit self, _at: Int, id: RequestId, held: Footprint) {
  @arbiter.admit(id, held)
}

internal fn Shard.weaken(edit self, _at: Int, key: Key, range: Range, how: Weakening) -> LateWakes
    uses tasks {
  var granted = List<tasks.Notify>()
  @arbiter.weaken(@id_of(key), range, how, slot => granted.push(@signals[slot]))
  wake_if_many(granted)
}

internal fn Shard.split_off(edit self, _at: Int, key: Key, range: Range) -> RequestId {
  @arbiter.split_off(@id_of(key), range)
}

internal fn Shard.held(self, _at: Int, key: Key) -> List<Span> { @arbiter.held(@id_of(key)) }

internal fn Shard.end(edit self, _at: Int, key: Key) -> LateWakes uses tasks {
  var granted = List<tasks.Notify>()
  @arbiter.end(@id_of(key), slot => granted.push(@signals[slot]))
  wake_if_many(granted)
}

// Returns the signals that are left for the caller to wake. A wake is a system call, after which
// the thread may lose its core, so it's best made once the caller has left this shard.
// `max_late_wakes` says why a long list can't wait for that.
fn wake_if_many(take signals: List<tasks.Notify>) -> LateWakes uses tasks {
  if signals.size <= max_late_wakes { return signals }

  for signal in signals { signal.wake_all() }
  []
}

internal fn Shard.wake(self, _at: Int, signals: [tasks.Notify]) uses tasks {
  for signal in signals { signal.wake_all() }
}
