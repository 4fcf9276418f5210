// The pieces that were added most recently to one stripe, in a short array.
//
// Most locks are given up while their pieces are still here, so they never change a tree. That lets
// every core keep the trees in its cache.

import ./footprint { Weakening }
import ./spans { Mode, Offset, Range, Span, has_byte, is_in }
import ./striping { RequestId, StripeSet }

const capacity = 32

// A request has the same state in all of its pieces in one stripe.
internal type State =
  | pending  // It's still claiming pieces. Only its home says this.
  | granted
  | sole    // It's granted, and is a single piece that has never been edited.
  | frozen  // It can change only through the arbiter.
  | known   // It's frozen, and the arbiter needn't be told of it.
  | ended   // It holds nothing, and is about to be removed. Only its home says this.

// In a request's home, `stripes` are all of those in which it has pieces. This is kept small, as it
// has to travel from one core's cache to another's.
pub data Piece {
  id: RequestId,
  stripes: StripeSet,
  start: Offset,
  size: u32,
  mode: Mode,
  state: State,
}

pub fn Piece.new(id: RequestId, span: Span, stripes: StripeSet, state: State) -> Piece {
  Range { start, end } = span.range
  Piece { id, stripes, start, size: u32(end - start), mode: span.mode, state }
}

pub fn Piece.span(self) -> Span {
  Span { range: Range { start: @start, end: @start + @size }, mode: @mode }
}

fn Piece.starts_in(self, range: Range) -> Bool { range.start <= @start < range.end }

// What a holder does to its bytes inside a range. `shrink` gives up those outside it.
internal type Edit = weaken(Weakening) | shrink

type Count = Int where 0 <= it <= capacity

const blank = Piece(0, spans.no_bytes, StripeSet(), :ended)

// A request's own pieces may overlap. One that has given up all of its bytes keeps an empty piece,
// which holds its state.
pub type Recent { size: Count = 0, places: [Piece; capacity] = [blank; capacity] }

pub fn Recent.new() -> Recent { Recent {} }

pub fn Recent.pieces(self) -> [Piece] { @places[..@size] }

pub fn Recent.room(self) -> Int { capacity - @size }

pub fn Recent.push(edit self, piece: Piece) {
  require @room() > 0
  claim @pieces() == (old self).pieces() + [piece]
  claim every id: RequestId, byte: Int, mode: Mode {
    @holds(id, byte, mode) == ((old self).holds(id, byte, mode) or piece.holds(id, byte, mode))
  }

  @places[@size] = piece
  @size += 1
}

pub fn Recent.pop(edit self) -> Piece {
  require not @pieces().is_empty()
  claim every id: RequestId, byte: Int, mode: Mode {
    (old self).holds(id, byte, mode) == (@holds(id, byte, mode) or result.holds(id, byte, mode))
  }

  @size -= 1
  @places[@size]
}

// Returns one of the request's pieces.
pub fn Recent.find(self, id: RequestId) -> read Piece? {
  @pieces().last_where(piece => piece.id == id)
}

pub fn Recent.has(self, id: RequestId) -> Bool { @find(id) is not none }

pub fn Recent.spans_of(self, id: RequestId) -> List<Span> {
  claim every byte: Int {
    every mode: Mode { has_byte(result, byte, mode) == @holds(id, byte, mode) }
  }

  var found = List<Span>()
  for index, piece in @pieces() {
    invariant every byte: Int, mode: Mode {
      has_byte(found, byte, mode) == any done in @pieces()[..index] { done.holds(id, byte, mode) }
    }

    if piece.id == id { found.push(piece.span()) }
  }

  found
}

pub fn Recent.set_state(edit self, id: RequestId, state: State) {
  claim @holds_same_as(old self)

  for edit piece in @places[..@size] {
    if piece.id == id { piece.state = state }
  }
}

// Grants a request that's pending. Returns false if there's no such request here.
pub fn Recent.commit(edit self, id: RequestId, stripes: StripeSet) -> Bool {
  claim @holds_same_as(old self)

  var was_pending = false
  for edit piece in @places[..@size] {
    if piece.id == id and piece.state is :pending {
      (piece.state, piece.stripes, was_pending) = (:granted, stripes, true)
    }
  }

  was_pending
}

// Returns false, and changes nothing, unless the request is here, and is granted or sole.
pub fn Recent.remove_if_granted(edit self, id: RequestId) -> Bool {
  claim every piece: Piece {
    piece.id == id or @pieces().has(piece) == (old self).pieces().has(piece)
  }

  @remove_where(piece => piece.id == id and piece.state is (:granted | :sole))
}

// Returns whether the request was here.
pub fn Recent.remove(edit self, id: RequestId) -> Bool {
  claim result == (old self).has(id)
  claim every each: RequestId, byte: Int, mode: Mode {
    @holds(each, byte, mode) == ((old self).holds(each, byte, mode) and each != id)
  }

  @remove_where(piece => piece.id == id)
}

// Returns false, and leaves the request all of its bytes, if it isn't here or there's no room.
pub fn Recent.apply(edit self, id: RequestId, range: Range, how: Edit) -> Bool {
  // Exactly the bytes that the edit names change, and only for this request.
  claim if result { @is_edited(old self, id, range, how) } else { @holds_same_as(old self) }
  claim result or @room() == 0 or not (old self).has(id)

  empty = @divide(id, range) else return false
  if how is :weaken(:downgrade) {
    for edit piece in @places[..@size] {
      if piece.id == id and piece.starts_in(range) { piece.mode = :shared }
    }
  } else {
    _ = @remove_where(piece => piece.id == id and piece.starts_in(range) != (how is :shrink))

    // This step keeps the proof short.
    prove @is_edited(old self, id, range, how)
    if not @has(id) { @push(empty) }
  }

  true
}

// Gives a request's bytes inside `range` to `part`. Returns false where `apply` would.
pub fn Recent.split_off(
  edit self,
  id: RequestId,
  range: Range,
  part: RequestId,
  stripes: StripeSet,
) -> Bool {
  claim if result {
    part == id or @is_split(old self, id, range, part)
  } else {
    @holds_same_as(old self)
  }

  claim result or @room() == 0 or not (old self).has(id)

  empty = @divide(id, range) else return false
  if @room() == 0 { return false }

  for edit piece in @places[..@size] {
    if piece.id == id and piece.starts_in(range) { (piece.id, piece.stripes) = (part, stripes) }
  }

  if not @has(id) {
    @push(empty)
  } else if not @has(part) {
    @push(Piece { ..empty, id: part, stripes })
  }

  true
}

// Cuts a request's pieces until each is wholly inside `range` or wholly outside it, and returns an
// empty piece like them. Returns none if the request isn't here, or there's no room.
fn Recent.divide(edit self, id: RequestId, range: Range) -> Piece? {
  claim @holds_same_as(old self)
  claim if result is some(empty) {
    empty.size == 0 and is_divided(@pieces(), id, range)
  } else {
    @room() == 0 or not (old self).has(id)
  }

  var empty: Piece? = none, index = 0
  while index < @size {
    // What a cut leaves over goes at the end, where this loop has yet to reach it.
    invariant 0 <= index <= @size and is_divided(@pieces()[..index], id, range)
    invariant if empty is none {
      self == old self and every done in @pieces()[..index] { done.id != id }
    }

    edit piece = @places[index]
    if piece.id == id {
      if piece.state is :sole { piece.state = :granted }
      empty = Piece { ..piece, size: 0 }
      if not (@cut(index, range.start) and @cut(index, range.end)) { return none }
    }

    index += 1
  }

  empty
}

// Cuts a piece in two if it has bytes on both sides of `edge`. Returns false if there's no room.
fn Recent.cut(edit self, index: Int, edge: Offset) -> Bool {
  proved require 0 <= index < @size
  claim @holds_same_as(old self)
  claim @size >= old @size and @pieces()[..index] == (old self).pieces()[..index]
  claim @places[index].start == (old self).places[index].start
    and @places[index].size <= (old self).places[index].size
  claim if result { not @places[index].crosses(edge) } else { @room() == 0 }

  piece = @places[index]
  if not (0 < edge - piece.start < piece.size) { return true }
  if @room() == 0 { return false }

  left_size = u32(edge - piece.start)
  @push(Piece { ..piece, start: edge, size: piece.size - left_size })
  @places[index].size = left_size
  true
}

fn Recent.remove_where(edit self, test: fn(Piece) -> Bool) -> Bool {
  claim every piece: Piece {
    @pieces().has(piece) == ((old self).pieces().has(piece) and not test(piece))
  }

  claim result == any piece in (old self).pieces() { test(piece) }

  before = @size
  for index in reverse 0..before {
    invariant index <= @size <= before and @pieces()[..index] == (old self).pieces()[..index]
    invariant every piece: Piece {
      @pieces()[index..].has(piece) == ((old self).pieces()[index..].has(piece) and not test(piece))
    }

    if test(@places[index]) {
      @size -= 1
      if index < @size { @places[index] = @places[@size] }
    }
  }

  @size < before
}

// The claims above are written in these terms.

// Whether one of the request's pieces has this byte, in this mode.
pub spec fn Recent.holds(self, id: RequestId, byte: Int, mode: Mode) -> Bool {
  any piece in @pieces() { piece.holds(id, byte, mode) }
}

pub spec fn Piece.holds(self, id: RequestId, byte: Int, mode: Mode) -> Bool {
  @id == id and @start <= byte < @start + @size and @mode == mode
}

pub spec fn Recent.holds_same_as(self, before: Recent) -> Bool {
  every id: RequestId, byte: Int, mode: Mode {
    @holds(id, byte, mode) == before.holds(id, byte, mode)
  }
}

// Whether one request has released or downgraded just the bytes that the edit names.
pub spec fn Recent.is_edited(
  self,
  before: Recent,
  edited: RequestId,
  range: Range,
  how: Edit,
) -> Bool {
  every id: RequestId, byte: Int, mode: Mode {
    @holds(id, byte, mode)
      == if id != edited or is_in(range, byte) == (how is :shrink) {
        before.holds(id, byte, mode)
      } else {
        how is :weaken(:downgrade)
          and mode is :shared
          and (before.holds(id, byte, :shared) or before.holds(id, byte, :exclusive))
      }
  }
}

// Whether just the bytes that `whole` had in the range have moved to `part`, in the same modes.
pub spec fn Recent.is_split(
  self,
  before: Recent,
  whole: RequestId,
  range: Range,
  part: RequestId,
) -> Bool {
  every id: RequestId, byte: Int, mode: Mode {
    @holds(id, byte, mode)
      == if is_in(range, byte) {
        id != whole
          and (before.holds(id, byte, mode) or (id == part and before.holds(whole, byte, mode)))
      } else {
        before.holds(id, byte, mode)
      }
  }
}

spec fn Piece.crosses(self, edge: Int) -> Bool { @start < edge < @start + @size }

spec fn is_divided(pieces: [Piece], id: RequestId, range: Range) -> Bool {
  every piece in pieces {
    piece.id != id or not (piece.crosses(range.start) or piece.crosses(range.end))
  }
}
