// Decides every request that the stripes can't, with one lock table for the whole buffer.
//
// A holder that the stripes granted is a *stranger* here until a request runs into it. It's then
// *admitted* to the table, so any two requests that conflict are both in the table. From then on
// the table says what it holds.

import ./fence { Fence }
import ./fenced { Fenced }
import ./footprint { Footprint, Weakening }
import ./interval_tree { Owner }
import ./lock_table { LockTable }
import ./requests { Ticket }
import ./spans { Mode, Range, Span, encloses, has_byte, hull, hull_of_all, is_in, no_bytes }
import ./striping { RequestId, central, request_id }

// The list of swept spans starts again when it has this many, since each addition copies it.
const max_swept = 32

// What the stripes said that a request holds, or none if it had ended.
internal data Stranger { id: RequestId, held: Footprint? }

// A request that's still looking for the strangers in its way. Any of them may end before it
// reports them.
type Inquiry { id: RequestId, unswept: List<Span>, ended_since: List<RequestId> = [] }

pub type Arbiter {
  table: LockTable,
  tickets: Map<RequestId, Ticket> = Map(),
  inquiries: List<Inquiry> = [],
  last_serial: Int = 0,
  fenced: Fenced,
  pub readonly fence: Fence = Fence {},
  // A part of the fence that every stripe has, and whose conflicting holders have all been
  // admitted. The holders under the rest of the fence are left alone, as they may be in nobody's
  // way.
  swept: Footprint,
}
  // The fence never shrinks past a wide request.
  claim every _, span in @fenced.spans { encloses(@fence.span, span) }

pub fn Arbiter.new() -> Arbiter {
  Arbiter { table: LockTable(), fenced: Fenced(), swept: Footprint([]) }
}

// Begins a request that has these wide spans. Also returns those that its caller has to *sweep*, by
// giving every stripe the fence, and reporting the strangers in their way in each.
pub fn Arbiter.begin(edit self, wide: [Span]) -> (RequestId, List<Span>) {
  claim every span in wide {
    @fenced.get(result.0) is some(whole)
      and encloses(whole, span)
      and (result.1.has(span) or @swept.covers(span))
  }

  id = @new_id()
  if wide.is_empty() { @shrink_fence() } else { @widen_fence(id, hull_of_all(wide)) }

  unswept = wide.filter(span => not @swept.covers(span))
  @inquiries.push(Inquiry { id, unswept })
  (id, unswept)
}

// A wide request never shrinks the fence, so that a series of them can reuse what's been swept,
// instead of each visiting every stripe.
fn Arbiter.widen_fence(edit self, id: RequestId, whole: Span) {
  @move_fence(hull(@fence.span, whole))
  @fenced.set(id, whole)
}

// Fits the fence to the wide requests that are left. This is done for a request that has no wide
// spans, since it may have come here only because the fence turned it away.
fn Arbiter.shrink_fence(edit self) {
  needed = @fenced.hull()

  // The stripes may now grant swept bytes to new strangers, which the next sweep has to find.
  if needed != @fence.span { @swept = Footprint([]) }
  @move_fence(needed)
}

fn Arbiter.move_fence(edit self, span: Span) {
  proved require every _, fenced in @fenced.spans { encloses(span, fenced) }

  if span != @fence.span { @fence = Fence { span, version: @fence.version + 1 } }
}

// Admits the strangers in a request's way, and puts it in line behind them. If it would have to
// wait and may not, this returns none, and its caller has to end it. The same goes for a deadlock,
// if it `grows` a lock.
pub fn Arbiter.decide(
  edit self,
  id: RequestId,
  take footprint: Footprint,
  strangers: [Stranger],
  may_wait: Bool,
  on_grant: fn(Owner),
  grows: RequestId? = none,
) -> Ticket? {
  @close_inquiry(id, strangers, on_grant)
  placed = match grows {
    some(lock) => @table.grow(@ticket(lock), footprint, may_wait)
    none => if may_wait { @table.enqueue(footprint) } else { @table.grant_if_free(footprint) }
  }

  ticket = try placed
  @tickets[id] = ticket
  ticket
}

// Admits the strangers in a request's way, and grants it whichever bytes are free. Returns those
// that it skipped.
pub fn Arbiter.grant_free_part(
  edit self,
  id: RequestId,
  wanted: Span,
  strangers: [Stranger],
  on_grant: fn(Owner),
) -> Footprint {
  @close_inquiry(id, strangers, on_grant)
  (ticket, skipped) = @table.grant_free_part(wanted)
  @tickets[id] = ticket
  @trim_fenced(id)
  skipped
}

// Notes what a request has swept, and admits the strangers that it met.
inline fn Arbiter.close_inquiry(
  edit self,
  id: RequestId,
  strangers: [Stranger],
  on_grant: fn(Owner),
) {
  inquiry = @take_inquiry(id) else panic("a request is begun before it's decided")
  if not inquiry.unswept.is_empty() {
    kept = if @swept.spans().size < max_swept { @swept.spans() } else { [] }
    @swept = Footprint(kept + inquiry.unswept.first_items(max_swept))
  }

  ended = Set.of(inquiry.ended_since)
  for stranger in strangers {
    match stranger.held {
      // Its own thread may not have said so yet, and nobody may admit it after this grant.
      none => @end(stranger.id, on_grant)
      some(held) => if not ended.has(stranger.id) { @admit(stranger.id, held) }
    }
  }
}

// Gives a granted growth's bytes to its lock, along with its part of the fence.
pub fn Arbiter.absorb(edit self, lock: RequestId, growth: RequestId) {
  claim every id in [lock, growth] {
    if (old @fenced).get(id) is some(span) {
      @fenced.get(lock) is some(whole) and encloses(whole, span)
    }
  }

  @table.absorb(@ticket(lock), @ticket(growth))
  _ = @tickets.swap_remove(growth)
  if @fenced.get(growth) is some(span) {
    @fenced.set(lock, hull(@fenced.get(lock) else no_bytes, span))
  }
}

// Adds a holder that the stripes granted, unless it's here already.
pub fn Arbiter.admit(edit self, id: RequestId, held: Footprint) {
  if @knows(id) { return }

  ticket = @table.grant_if_free(held)
    else panic("a holder is admitted before any request that conflicts with it")
  @tickets[id] = ticket
}

// Ends a request at any stage, even one that hasn't been admitted yet. It's safe to repeat.
pub fn Arbiter.end(edit self, id: RequestId, on_grant: fn(Owner)) {
  _ = @take_inquiry(id)
  @fenced.set(id, none)
  if striping.home_of(id) != central {
    for edit inquiry in @inquiries { inquiry.ended_since.push(id) }
  }

  if @tickets.swap_remove(id) is some(ticket) {
    for slot in @table.remove(ticket) { on_grant(slot) }
  }
}

pub fn Arbiter.knows(self, id: RequestId) -> Bool { @tickets.has(id) }

pub fn Arbiter.is_granted(self, id: RequestId) -> Bool { @table.is_granted(@ticket(id)) }

pub fn Arbiter.held(self, id: RequestId) -> [Span] { @table.held(@ticket(id)).spans() }

pub fn Arbiter.weaken(edit self, id: RequestId, range: Range, how: Weakening, on_grant: fn(Owner)) {
  for slot in @table.weaken(@ticket(id), range, how) { on_grant(slot) }
  @trim_fenced(id)
}

pub fn Arbiter.split_off(edit self, id: RequestId, range: Range) -> RequestId {
  part = @new_id()
  @tickets[part] = @table.split_off(@ticket(id), range)
  if @fenced.get(id) is some(span) { @fenced.set(part, span) }
  @trim_fenced(id)
  @trim_fenced(part)
  part
}

// Narrows what's fenced for a request to the bytes between its first and its last.
fn Arbiter.trim_fenced(edit self, id: RequestId) {
  // A byte that's still held stays fenced.
  claim every byte: Int, mode: Mode {
    if (old @fenced).get(id) is some(before)
        and is_in(before.range, byte)
        and @tickets.get(id) is some(ticket)
        and has_byte(@table.requests.spans(ticket.slot), byte, mode) {
      @fenced.get(id) is some(after) and is_in(after.range, byte) and after.mode == before.mode
    }
  }

  Span { range, mode } = @fenced.get(id) else return
  start = max(range.start, @held(id).first()?.range.start else range.end)
  end = min(range.end, @held(id).last()?.range.end else range.start)
  if start < end {
    @fenced.set(id, Span { range: Range { start, end }, mode })
  } else {
    @fenced.set(id, none)
  }
}

fn Arbiter.ticket(self, id: RequestId) -> Ticket {
  @tickets.get(id) else panic("a request is admitted before the arbiter is asked about it")
}

fn Arbiter.take_inquiry(edit self, id: RequestId) -> Inquiry? {
  @inquiries.swap_remove(try @inquiries.find_where(each => each.id == id))
}

fn Arbiter.new_id(edit self) -> RequestId {
  @last_serial += 1
  request_id(central, @last_serial)
}
