// Decides every request that the stripes can't, with one lock table for the whole buffer.
//
// A holder that the stripes granted is *admitted* to the table when a request runs into it, so any
// two requests that conflict are both in the table. From then on the table says what it holds.

import ./fence { Fence, hull }
import ./footprint { Footprint, Weakening }
import ./interval_tree { Owner }
import ./lock_table { LockTable, Ticket }
import ./spans { Range, Span, no_bytes }
import ./striping { RequestId, central, request_id }

// What the stripes said that a request holds, or none if it had ended.
internal data Rival { id: RequestId, held: Footprint? }

// A request that's still looking for its rivals. Any of them may end before it reports them.
type Inquiry { id: RequestId, is_wide: Bool, fence: Fence, ended_since: List<RequestId> = [] }

type Member { ticket: Ticket, is_wide: Bool }

pub type Arbiter {
  table: LockTable,
  members: Map<RequestId, Member> = Map(),
  inquiries: List<Inquiry> = [],
  last_serial: Int = 0,
  wide_count: Size = 0,  // The members and inquiries that rely on the fence.
  pub readonly fence: Fence = Fence {},
  // Whether every stripe has the fence, and every holder that conflicts with it has been admitted.
  pub readonly is_fence_up: Bool = true,
}

pub fn Arbiter.new() -> Arbiter { Arbiter { table: LockTable() } }

// Begins a request whose wide spans, if it has any, are inside `wide`. If it has, and the fence
// then isn't up, its caller has to give every stripe the fence, and report the fence's rivals too.
pub fn Arbiter.begin(edit self, wide: Span) -> RequestId {
  needed = if not wide.range.is_empty() or @wide_count > 0 {
    hull(@fence.span, wide)
  } else {
    no_bytes
  }

  if needed != @fence.span {
    @fence = Fence { span: needed, version: @fence.version + 1 }
    @is_fence_up = false
  }

  inquiry = Inquiry { id: @new_id(), is_wide: not wide.range.is_empty(), fence: @fence }
  @wide_count += Int(inquiry.is_wide)
  @inquiries.push(inquiry)
  inquiry.id
}

// Admits a request's rivals, and puts it in line behind them. If it would have to wait and may not,
// it's ended instead, and this returns none.
pub fn Arbiter.decide(
  edit self,
  id: RequestId,
  take footprint: Footprint,
  rivals: [Rival],
  may_wait: Bool,
  on_grant: fn(Owner),
) -> Ticket? {
  inquiry = @take_inquiry(id) else panic("a request is begun before it's decided")
  if inquiry.is_wide and inquiry.fence == @fence { @is_fence_up = true }

  ended = Set.of(inquiry.ended_since)
  for rival in rivals {
    match rival.held {
      // Its own thread may not have said so yet, and nobody may admit it after this grant.
      none => @end(rival.id, on_grant)
      some(held) => if not ended.has(rival.id) { @admit(rival.id, held) }
    }
  }

  placed = if may_wait { @table.enqueue(footprint) } else { @table.grant_if_free(footprint) }
  ticket = try placed
  @add_member(id, Member { ticket, is_wide: inquiry.is_wide })
  ticket
}

// Adds a holder that the stripes granted, unless it's here already.
pub fn Arbiter.admit(edit self, id: RequestId, held: Footprint) {
  if @knows(id) { return }

  ticket = @table.grant_if_free(held) else panic("a holder is admitted before any of its rivals")
  @add_member(id, Member { ticket, is_wide: false })
}

// Ends a request at any stage, even one that hasn't been admitted yet. It's safe to repeat.
pub fn Arbiter.end(edit self, id: RequestId, on_grant: fn(Owner)) {
  _ = @take_inquiry(id)
  if striping.home_of(id) != central {
    for edit inquiry in @inquiries { inquiry.ended_since.push(id) }
  }

  member = @members.swap_remove(id) else return
  @wide_count -= Int(member.is_wide)
  @table.remove(member.ticket, on_grant)
}

pub fn Arbiter.knows(self, id: RequestId) -> Bool { @members.has(id) }

pub fn Arbiter.is_granted(self, id: RequestId) -> Bool { @table.is_granted(@member(id).ticket) }

pub fn Arbiter.held(self, id: RequestId) -> [Span] { @table.held(@member(id).ticket).spans() }

pub fn Arbiter.weaken(edit self, id: RequestId, range: Range, how: Weakening, on_grant: fn(Owner)) {
  @table.weaken(@member(id).ticket, range, how, on_grant)
}

pub fn Arbiter.split_off(edit self, id: RequestId, range: Range) -> RequestId {
  whole = @member(id)
  part = @new_id()
  @add_member(part, Member { ..whole, ticket: @table.split_off(whole.ticket, range) })
  part
}

fn Arbiter.member(self, id: RequestId) -> Member {
  @members.get(id) else panic("a request is admitted before the arbiter is asked about it")
}

fn Arbiter.add_member(edit self, id: RequestId, member: Member) {
  @members[id] = member
  @wide_count += Int(member.is_wide)
}

fn Arbiter.take_inquiry(edit self, id: RequestId) -> Inquiry? {
  inquiry = @inquiries.swap_remove(try @inquiries.find_where(each => each.id == id))
  @wide_count -= Int(inquiry.is_wide)
  inquiry
}

fn Arbiter.new_id(edit self) -> RequestId {
  @last_serial += 1
  request_id(central, @last_serial)
}
