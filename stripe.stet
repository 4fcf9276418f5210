// One stripe's *marks*: the pieces of its blocks that requests hold, wait for or are asking for.
//
// A stripe lets a piece be claimed if no mark conflicts with it. It has no queue, so it leaves
// every other request to the arbiter.
//
// A *stranger* is a request that the arbiter may not have heard of. Whoever goes to the arbiter
// takes along the strangers that are in its way.

import ./fence { Fence }
import ./footprint { Footprint, Replacement, Weakening }
import ./interval_tree { Item }
import ./recent { Edit, Piece, Recent, State }
import ./span_trees { SpanTrees, in_way_by_bytes, lists }
import ./spans { Mode, Offset, Range, Span, has_at_least, has_byte, is_in }
import ./striping { RequestId, StripeNumber, StripeSet, has_home, request_id }

// Recent pieces move to the trees when there's only this much room left for editing them.
const spare_room = 8

// They also move after this many requests, so that a few old ones aren't read by every claim.
const settling_period = 1024

// A `busy` claim may succeed a moment later. An `unsuited` one needs the arbiter.
internal type Refusal = busy | unsuited

// A request's marks in the trees.
type Record { footprint: Footprint, stripes: StripeSet, state: State }

// A request's marks are either all recent or all in the trees. A sole piece has no record, since
// its holder knows where it starts.
pub type Stripe {
  last_serial: Int = 0,
  recent: Recent,
  number: StripeNumber,
  fence: Fence = Fence {},
  // The known requests are kept apart, so that a search for strangers needn't pass a line of
  // waiters.
  known: SpanTrees,
  others: SpanTrees,
  records: Map<RequestId, Record> = Map(),
}

pub fn Stripe.new(number: StripeNumber) -> Stripe {
  Stripe { number, recent: Recent(), known: SpanTrees(), others: SpanTrees() }
}

// Claims the first piece of a new request, whose home is then this stripe.
pub fn Stripe.claim_first(edit self, span: Span, state: State) -> RequestId {
  // A piece is granted just when nothing here is in its way, and it's then marked.
  claim succeeds == (old self).is_free(span, none)
  claim if succeeds { @has_gained(old self, result, [span]) } else { @keeps_marks(old self) }

  id = @new_id()
  if @recent.room() <= spare_room or @last_serial % settling_period == 0 { @settle() }

  @claim(id, span, state, false)
  id
}

// `is_repeat` says that the request has already claimed a piece in this stripe.
pub fn Stripe.claim_next(edit self, id: RequestId, span: Span, is_repeat: Bool) {
  claim if succeeds {
    (old self).is_free(span, id) and @has_gained(old self, id, [span])
  } else {
    @keeps_marks(old self)
  }

  state = if is_repeat { @recent.find(id)?.state else fail Refusal.busy } else { :granted }
  if state is not (:pending | :granted) { fail Refusal.busy }
  if @recent.room() == 0 { fail Refusal.unsuited }

  @claim(id, span, state, is_repeat)
}

// A mark is seldom gone a moment later if it's old, or if it's known and so its thread may be
// asleep.
inline fn Stripe.claim(edit self, id: RequestId, span: Span, state: State, is_repeat: Bool) {
  claim is_repeat or succeeds == (old self).is_free(span, none)
  claim if succeeds {
    (old self).is_free(span, id) and @has_gained(old self, id, [span])
  } else {
    @keeps_marks(old self)
  }

  proof in_way_by_bytes(@others, span)
  proof in_way_by_bytes(@known, span)
  for piece in @recent.pieces() {
    if piece.span().conflicts_with(span) and not (is_repeat and piece.id == id) {
      spec byte = max(piece.start, span.range.start)
      prove @has_mark(piece.id, byte, piece.mode) and span.conflicts_at(byte, piece.mode)
      fail if piece.state is :known { Refusal.unsuited } else { Refusal.busy }
    }
  }

  if @others.has_conflict(span) or @known.has_conflict(span) or @fence.span.conflicts_with(span) {
    fail Refusal.unsuited
  }

  @recent.push(Piece(id, span, StripeSet.only(@number), state))
}

// Grants a request that has claimed all of its pieces, unless it was ended or moved meanwhile.
pub fn Stripe.commit(edit self, id: RequestId, stripes: StripeSet) {
  claim @keeps_marks(old self)

  if not @recent.commit(id, stripes) { fail Refusal.busy }
}

// Returns false if the edit has to go through the arbiter.
pub fn Stripe.try_edit(edit self, id: RequestId, range: Range, how: Edit) -> Bool {
  claim if result {
    @recent.is_edited(old @recent, id, range, how) and @keeps_marks_except(old self, [id])
  } else {
    @keeps_marks(old self)
  }

  @state(id) is (:granted | :sole) and @recent.apply(id, range, how)
}

// Returns the new part's id, or none if the split has to go through the arbiter.
pub fn Stripe.try_split_off(edit self, id: RequestId, range: Range) -> RequestId? {
  claim if result is some(part) {
    part == id
      or (@recent.is_split(old @recent, id, range, part)
        and @keeps_marks_except(old self, [id, part]))
  } else {
    @keeps_marks(old self)
  }

  if @state(id) is not (:granted | :sole) { return none }

  part = @new_id()
  if @recent.split_off(id, range, part, StripeSet.only(@number)) { part } else { none }
}

// Returns what a request holds here, or none if only the arbiter can say.
pub fn Stripe.try_held(self, id: RequestId, start: Offset) -> List<Span>? {
  match @state(id) {
    none => [try @others.find(start, id)]
    :granted | :sole => @marks_of(id)
    else => none
  }
}

// Ends a request whose home this is. Returns false, and leaves its marks, if the arbiter may have
// heard of it.
pub fn Stripe.try_end(edit self, id: RequestId, start: Offset) -> Bool {
  claim @keeps_marks_except(old self, [id])

  if @recent.remove_if_granted(id) { return true }

  if @state(id) is (:frozen | :known | :ended) {
    @set_state(id, :ended)
    return false
  }

  @unmark(id, start)
  true
}

// Whether the span conflicts with something that's certainly held. A mark alone doesn't show that.
pub fn Stripe.has_holder_in_way(self, span: Span) -> Bool {
  @recent.pieces().any(piece => piece.span().conflicts_with(span) and @is_sure_holder(piece.id))
    or @others.any_conflict(span, id => @is_sure_holder(id))
}

fn Stripe.is_sure_holder(self, id: RequestId) -> Bool {
  claim never panics

  has_home(id, @number) and @state(id) is (none | :granted | :sole)
}

// Freezes the strangers that conflict with the spans. Returns their ids, some perhaps more than
// once.
pub fn Stripe.freeze_strangers(edit self, spans: [Span]) -> List<RequestId> {
  claim every id: RequestId {
    result.has(id) == any span in spans { (old self).is_stranger_in_way(id, span) }
  }

  claim @keeps_marks(old self)

  strangers = @find_strangers(spans)
  for stranger in strangers { _ = @freeze(stranger.owner, stranger.start) }

  strangers.map(stranger => stranger.owner)
}

// Returns each conflicting mark that isn't known.
fn Stripe.find_strangers(self, spans: [Span]) -> List<Item> {
  claim every id: RequestId {
    lists(result, id) == any span in spans { @is_stranger_in_way(id, span) }
  }

  var found = List<Item>()
  for index, piece in @recent.pieces() {
    invariant every id: RequestId {
      lists(found, id)
        == any span in spans { has_stranger_in_way(@recent.pieces()[..index], id, span) }
    }

    if piece.state is not :known and spans.any(span => piece.span().conflicts_with(span)) {
      found.push(Item { start: piece.start, end: piece.span().range.end, owner: piece.id })
    }
  }

  @others.find_conflicts_with_any(spans, edit found)
  found
}

// Stops a request from changing here without the arbiter, and returns its stripes. Returns none if
// it has ended, which this makes it do if it was still pending.
pub fn Stripe.freeze(edit self, id: RequestId, start: Offset?) -> StripeSet? {
  claim @keeps_marks(old self)

  match @state(id) {
    none => {
      footprint = Footprint([try @others.find(try start, id)])
      @records[id] = Record { footprint, stripes: StripeSet.only(@number), state: :frozen }
    }
    :pending | :ended => {
      @set_state(id, :ended)
      return none
    }
    :granted | :sole => @set_state(id, :frozen)
    :frozen | :known => {}
  }

  @recent.find(id)?.stripes else @record(id).stripes
}

// Returns nothing for a sole piece in the trees.
pub fn Stripe.marks_of(self, id: RequestId) -> List<Span> {
  record = @records.get(id) else return @recent.spans_of(id)
  record.footprint.spans()
}

// Adds the marks of a request whose home is the arbiter, whatever they conflict with.
pub fn Stripe.mark(edit self, id: RequestId, pieces: [Span]) {
  require not pieces.is_empty()
  claim @has_gained(old self, id, pieces)

  if pieces.size > @recent.room() - spare_room {
    @add_record(id, Footprint(pieces), StripeSet(), :known)
  } else {
    for index, span in pieces {
      invariant @has_gained(old self, id, pieces[..index])

      @recent.push(Piece(id, span, StripeSet(), :known))
    }
  }
}

// Removes whatever marks a request has here.
pub fn Stripe.unmark(edit self, id: RequestId, start: Offset) {
  claim @keeps_marks_except(old self, [id])

  if not @recent.remove(id) { @remove_from_trees(id, start) }
}

fn Stripe.remove_from_trees(edit self, id: RequestId, start: Offset) {
  claim @keeps_marks_except(old self, [id])

  if @records.swap_remove(id) is some(record) {
    @trees(record.state).remove(record.footprint.spans(), id)
  } else if has_home(id, @number) and @others.find(start, id) is some(sole) {
    @others.remove([sole], id)
  }
}

// Notes that the arbiter has heard of a request, so that it isn't listed as a stranger again.
pub fn Stripe.note_known(edit self, id: RequestId) {
  claim @keeps_marks(old self)

  if @state(id) == :frozen { @set_state(id, :known) }
}

// Follows a release or a downgrade that the arbiter has made.
pub fn Stripe.weaken_marks(edit self, id: RequestId, range: Range, how: Weakening) {
  claim @keeps_marks_except(old self, [id])

  // Whatever the request still holds stays marked.
  claim every byte: Int, mode: Mode {
    if not is_in(range, byte) or (how is :downgrade and mode is :shared) {
      @has_mark(id, byte, mode) == (old self).has_mark(id, byte, mode)
    }
  }

  if @recent.apply(id, range, :weaken(how)) { return }
  if @recent.has(id) { @settle() }

  @edit_record(id, footprint => footprint.weaken(range, how))
}

// Follows a split that the arbiter has made.
pub fn Stripe.split_marks(edit self, id: RequestId, range: Range, part: RequestId) {
  claim @keeps_marks_except(old self, [id, part])

  if @recent.split_off(id, range, part, StripeSet()) { return @recent.set_state(part, :known) }
  if @recent.has(id) { @settle() }

  @add_record(part, @record(id).footprint.within(range), StripeSet(), :known)
  @weaken_marks(id, range, :release)
}

// Gives a lock the marks of its growth as well, which keeps them too.
pub fn Stripe.copy_marks(edit self, growth: RequestId, lock: RequestId) {
  claim @has_gained(old self, lock, (old self).marks_of(growth))

  pieces = @marks_of(growth)
  if @recent.find(lock) is some(piece) { @settle_request(lock, piece.stripes, piece.state) }
  if not @records.has(lock) { return @mark(lock, pieces) }

  for index, span in pieces {
    invariant @has_gained(old self, lock, pieces[..index])

    @add_to_record(lock, span)
  }
}

fn Stripe.add_to_record(edit self, id: RequestId, span: Span) {
  claim @has_gained(old self, id, [span])

  @edit_record(id, footprint => footprint.strengthen([span]))
}

// Every edit of a record's marks is made here, so that the trees follow.
inline fn Stripe.edit_record(
  edit self,
  id: RequestId,
  make_edit: fn(edit Footprint) -> Replacement,
) {
  edit record = @record(id)
  (change, state) = (make_edit(edit record.footprint), record.state)
  @trees(state).apply(change, id)
}

pub fn Stripe.move_fence(edit self, fence: Fence) {
  if fence.version > @fence.version { @fence = fence }
}

// Moves the recent pieces to the trees.
fn Stripe.settle(edit self) {
  claim @keeps_marks(old self)

  while @recent.pieces().last() is some(piece) {
    if piece.state is :sole {
      @settle_last_piece()
    } else {
      @settle_request(piece.id, piece.stripes, piece.state)
    }
  }
}

fn Stripe.settle_last_piece(edit self) {
  claim @keeps_marks(old self)

  piece = @recent.pop()
  @others.insert([piece.span()], piece.id)
}

fn Stripe.settle_request(edit self, id: RequestId, stripes: StripeSet, state: State) {
  claim @keeps_marks(old self)

  @add_record(id, Footprint(@recent.spans_of(id)), stripes, state)
  _ = @recent.remove(id)
}

// Returns none for a sole piece in the trees, as well as for a request that isn't here.
inline fn Stripe.state(self, id: RequestId) -> State? {
  @recent.find(id)?.state else @records.get(id)?.state
}

fn Stripe.set_state(edit self, id: RequestId, state: State) {
  claim @keeps_marks(old self)

  if @recent.has(id) { return @recent.set_state(id, state) }

  before = replace(edit @record(id).state, state)
  if (before is :known) != (state is :known) {
    marks = @marks_of(id)
    @trees(before).remove(marks, id)
    @trees(state).insert(marks, id)
  }
}

fn Stripe.add_record(
  edit self,
  id: RequestId,
  take footprint: Footprint,
  stripes: StripeSet,
  state: State,
) {
  claim @has_gained(old self, id, footprint.spans())
  claim every each: RequestId, byte: Int, mode: Mode {
    @trees_hold(each, byte, mode)
      == ((old self).trees_hold(each, byte, mode)
        or (each == id and has_byte(footprint.spans(), byte, mode)))
  }

  @trees(state).insert(footprint.spans(), id)
  @records[id] = Record { footprint, stripes, state }
}

fn Stripe.record(self, id: RequestId) -> edit Record {
  @records.get(id) else panic("a request that isn't recent or sole has a record")
}

fn Stripe.trees(self, state: State) -> edit SpanTrees {
  if state is :known { @known } else { @others }
}

fn Stripe.new_id(edit self) -> RequestId {
  @last_serial += 1
  request_id(@number, @last_serial)
}

// The claims above are written in these terms.

// Whether the request has marked this byte, in this mode or a stronger one.
spec fn Stripe.has_mark(self, id: RequestId, byte: Int, mode: Mode) -> Bool {
  @recent.holds(id, byte, mode)
    or @recent.holds(id, byte, :exclusive)
    or @trees_hold(id, byte, mode)
    or @trees_hold(id, byte, :exclusive)
}

spec fn Stripe.trees_hold(self, id: RequestId, byte: Int, mode: Mode) -> Bool {
  @known.holds(id, byte, mode) or @others.holds(id, byte, mode)
}

// Whether neither the fence nor any mark conflicts with the span, apart from the marks of `own`.
spec fn Stripe.is_free(self, span: Span, own: RequestId?) -> Bool {
  not @fence.span.conflicts_with(span) and every id: RequestId, byte: Int, mode: Mode {
    if @has_mark(id, byte, mode) and span.conflicts_at(byte, mode) { id == own }
  }
}

spec fn Stripe.keeps_marks(self, before: Stripe) -> Bool {
  every id: RequestId, byte: Int, mode: Mode {
    @has_mark(id, byte, mode) == before.has_mark(id, byte, mode)
  }
}

spec fn Stripe.keeps_marks_except(self, before: Stripe, changed: [RequestId]) -> Bool {
  every id: RequestId, byte: Int, mode: Mode {
    changed.has(id) or @has_mark(id, byte, mode) == before.has_mark(id, byte, mode)
  }
}

// Whether the only change to the marks is that this request has marked the spans.
spec fn Stripe.has_gained(self, before: Stripe, marker: RequestId, spans: [Span]) -> Bool {
  every id: RequestId, byte: Int, mode: Mode {
    @has_mark(id, byte, mode)
      == (before.has_mark(id, byte, mode) or (id == marker and has_at_least(spans, byte, mode)))
  }
}

// Whether the request has a mark that conflicts with the span, and isn't known.
spec fn Stripe.is_stranger_in_way(self, id: RequestId, span: Span) -> Bool {
  has_stranger_in_way(@recent.pieces(), id, span) or @others.is_in_way(id, span)
}

spec fn has_stranger_in_way(pieces: [Piece], id: RequestId, span: Span) -> Bool {
  any piece in pieces {
    piece.state is not :known and any byte: Int {
      piece.holds(id, byte, piece.mode) and span.conflicts_at(byte, piece.mode)
    }
  }
}
