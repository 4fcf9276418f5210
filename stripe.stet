// One stripe's *marks*: the pieces of its blocks that requests hold, wait for or are asking for.
//
// A stripe lets a piece be claimed if no mark conflicts with it. It has no queue, so it leaves
// every other request to the arbiter.

import ./fence { Fence }
import ./footprint { Footprint, Weakening }
import ./recent { Edit, Piece, Recent, Role }
import ./span_trees { SpanTrees }
import ./spans { Offset, Range, Span }
import ./striping { RequestId, StripeNumber, StripeSet, home_of, request_id }

// Recent pieces move to the trees when there are this many, which leaves room to edit them.
const crowded_size = 8

// They also move after this many requests, so that a few old ones aren't read by every claim.
const settling_period = 256

// A `busy` claim may succeed a moment later. An `unsuited` one needs the arbiter.
internal type Refusal = busy | unsuited

// A `frozen` request can change only through the arbiter. One that has `ended` holds nothing, and
// its marks are about to be removed.
type State = granted | frozen | ended

// A request's marks in the trees. `is_known` says that the arbiter needn't be told of them.
type Record { footprint: Footprint, stripes: StripeSet, state: State, is_known: Bool = false }

// A request's marks are either all recent or all in the trees. A sole piece is given a record only
// when it needs one, since its holder knows where it starts.
pub type Stripe {
  last_serial: Int = 0,
  recent: Recent,
  number: StripeNumber,
  fence: Fence = Fence {},
  unknown: SpanTrees,
  known: SpanTrees,
  records: Map<RequestId, Record> = Map(),
}

pub fn Stripe.new(number: StripeNumber) -> Stripe {
  Stripe { number, recent: Recent(), unknown: SpanTrees(), known: SpanTrees() }
}

// Claims the first piece of a new request, whose home is then this stripe.
pub fn Stripe.claim_first(edit self, span: Span, stripes: StripeSet, role: Role) -> RequestId {
  id = @new_id()
  if @recent.pieces().size >= crowded_size or @last_serial % settling_period == 0 { @settle() }

  @claim(Piece { id, span, stripes, role })
  id
}

// `is_repeat` says that the request has already claimed a piece in this stripe.
pub fn Stripe.claim_next(
  edit self,
  id: RequestId,
  span: Span,
  stripes: StripeSet,
  is_repeat: Bool,
) {
  if is_repeat and not @recent.has(id) { fail Refusal.busy }
  if @recent.is_full() { fail Refusal.unsuited }

  @claim(Piece { id, span, stripes, role: :part })
}

fn Stripe.claim(edit self, piece: Piece) {
  span = piece.span
  if @fence.span.conflicts_with(span) { fail Refusal.unsuited }

  is_busy = @recent.pieces().any(other => other.span.conflicts_with(span) and other.id != piece.id)
    or @unknown.any_conflict(span, (_, _) => true)
    or @known.any_conflict(span, (_, _) => true)
  if is_busy { fail Refusal.busy }

  @recent.push(piece)
}

// Grants a request that has claimed all of its pieces, unless it has been ended meanwhile.
pub fn Stripe.commit(edit self, id: RequestId) {
  if not @recent.commit(id) { fail Refusal.busy }
}

// Returns false if the edit has to go through the arbiter.
pub fn Stripe.try_edit(edit self, id: RequestId, range: Range, how: Edit) -> Bool {
  @recent.apply(id, range, how)
}

// Returns the new part's id, or none if the split has to go through the arbiter.
pub fn Stripe.try_split_off(edit self, id: RequestId, range: Range) -> RequestId? {
  part = @new_id()
  if @recent.split_off(id, range, part, StripeSet.only(@number)) { part } else { none }
}

// Returns what a request holds here, or none if only the arbiter can say.
pub fn Stripe.try_held(self, id: RequestId, start: Offset) -> List<Span>? {
  if @recent.has(id) { return @recent.spans_of(id) }

  record = @records.get(id) else return [try @unknown.find(start, id)]
  if record.state is :granted { copy record.footprint.spans() } else { none }
}

// Ends a request whose home this is. Returns false, and leaves its marks, if the arbiter may have
// heard of it.
pub fn Stripe.try_end(edit self, id: RequestId, start: Offset) -> Bool {
  if @recent.remove(id) { return true }

  if edit @records.get(id) is some(record) and record.state is not :granted {
    record.state = :ended
    return false
  }

  @unmark(id, start)
  true
}

// Whether the span conflicts with something that's certainly held. A mark alone doesn't show that.
pub fn Stripe.has_holder_in_way(self, span: Span) -> Bool {
  @recent.pieces().any(piece => piece.role is :sole and piece.span.conflicts_with(span))
    or @unknown.any_conflict(span, (_, id) => {
      home_of(id) == @number and (@records.get(id)?.state else :granted) is :granted
    })
}

// Freezes the requests that conflict with the spans, and that the arbiter may not have heard of.
// Returns their ids, some perhaps more than once.
pub fn Stripe.freeze_rivals(edit self, spans: [Span]) -> List<RequestId> {
  @settle()
  var rivals = List<(RequestId, Offset)>()
  for span in spans {
    _ = @unknown.any_conflict(span, (mark, id) => {
      rivals.push((id, mark.range.start))
      false
    })
  }

  for (id, start) in rivals { _ = @freeze(id, start) }
  rivals.map(((id, _)) => id)
}

// Stops a request from changing here without the arbiter, and returns its stripes. Returns none if
// it has ended, which this makes it do if it was still pending.
pub fn Stripe.freeze(edit self, id: RequestId, start: Offset?) -> StripeSet? {
  @settle()
  if start is some(at) and not @records.has(id) and @unknown.find(at, id) is some(sole) {
    stripes = StripeSet.only(@number)
    @records[id] = Record { footprint: Footprint([sole]), stripes, state: :granted }
  }

  edit record = @records.get(id) else return none
  if record.state is :ended { return none }

  record.state = :frozen
  record.stripes
}

// Returns the marks of a request that's frozen.
pub fn Stripe.marks_of(self, id: RequestId) -> List<Span> {
  record = @records.get(id) else return []
  record.footprint.spans()
}

// Adds the marks of a request whose home is the arbiter, whatever they conflict with.
pub fn Stripe.mark(edit self, id: RequestId, take footprint: Footprint) {
  @known.insert(footprint.spans(), id)
  @records[id] = Record { footprint, stripes: StripeSet(), state: :frozen, is_known: true }
}

// Removes whatever marks a request has here.
pub fn Stripe.unmark(edit self, id: RequestId, start: Offset) {
  if @recent.remove(id) { return }

  if @records.swap_remove(id) is some(record) {
    @trees(record.is_known).remove(record.footprint.spans(), id)
  } else if @unknown.find(start, id) is some(sole) {
    @unknown.remove([sole], id)
  }
}

// Notes that the arbiter has heard of a request, so that it isn't listed as a rival again.
pub fn Stripe.note_known(edit self, id: RequestId) {
  if edit @records.get(id) is some(record) and not record.is_known {
    @unknown.remove(record.footprint.spans(), id)
    @known.insert(record.footprint.spans(), id)
    record.is_known = true
  }
}

// Follows a release or a downgrade that the arbiter has made.
pub fn Stripe.weaken_marks(edit self, id: RequestId, range: Range, how: Weakening) {
  change = @record(id).footprint.weaken(range, how)
  edit trees = @trees(@record(id).is_known)
  trees.remove(change.removed, id)
  trees.insert(change.added, id)
}

// Follows a split that the arbiter has made.
pub fn Stripe.split_marks(edit self, id: RequestId, range: Range, part: RequestId) {
  @mark(part, @record(id).footprint.within(range))
  @weaken_marks(id, range, :release)
}

pub fn Stripe.move_fence(edit self, fence: Fence) {
  if fence.version > @fence.version { @fence = fence }
}

// Moves the recent pieces to the trees. A request that's pending is ended, and has to ask again.
fn Stripe.settle(edit self) {
  while @recent.pieces().first() is some(Piece { id, span, stripes, role }) {
    if role is :sole {
      @unknown.insert([span], id)
    } else {
      footprint = Footprint(@recent.spans_of(id))
      is_pending = @recent.pieces().any(piece => piece.id == id and piece.role is :pending)
      @unknown.insert(footprint.spans(), id)
      @records[id] = Record {
        footprint,
        stripes,
        state: if is_pending { :ended } else { :granted },
      }
    }

    _ = @recent.remove(id)
  }
}

fn Stripe.new_id(edit self) -> RequestId {
  @last_serial += 1
  request_id(@number, @last_serial)
}

fn Stripe.record(self, id: RequestId) -> edit Record {
  @records.get(id) else panic("a request that the arbiter has granted has a record in its stripes")
}

fn Stripe.trees(self, is_known: Bool) -> edit SpanTrees {
  if is_known { @known } else { @unknown }
}
