// The pieces that were claimed most recently in one stripe, in a short array.
//
// Most locks are given up while their pieces are still here, so they never change a tree. That lets
// every core keep the trees in its cache.

import ./footprint { Weakening }
import ./spans { Offset, Range, Span, no_bytes }
import ./striping { RequestId, StripeSet }

const capacity = 16

// A `sole` piece is the whole of its request, just as that was asked for. A `pending` one is the
// first of a request that's still claiming the others.
internal type Role = sole | pending | part

// `stripes` are all of those in which the request has pieces.
pub data Piece { id: RequestId, span: Span, stripes: StripeSet, role: Role }

// What a holder does to its bytes inside a range. `shrink` gives up those outside it.
internal type Edit = weaken(Weakening) | shrink

type Count = Int where 0 <= it <= capacity

const blank = Piece { id: 0, span: no_bytes, stripes: StripeSet(), role: :part }

// A request's own pieces may overlap. One that has given up all of its bytes keeps an empty piece,
// which shows that it's still here.
pub type Recent { size: Count = 0, places: [Piece; capacity] = [blank; capacity] }

pub fn Recent.new() -> Recent { Recent {} }

pub fn Recent.pieces(self) -> [Piece] { @places[..@size] }

pub fn Recent.is_full(self) -> Bool { @size == capacity }

pub fn Recent.push(edit self, piece: Piece) {
  require not @is_full()

  @places[@size] = piece
  @size += 1
}

pub fn Recent.has(self, id: RequestId) -> Bool { @pieces().any(piece => piece.id == id) }

pub fn Recent.spans_of(self, id: RequestId) -> List<Span> {
  @pieces().filter_map(piece => if piece.id == id { piece.span } else { none })
}

// Ends a request's claiming. Returns false if it isn't here.
pub fn Recent.commit(edit self, id: RequestId) -> Bool {
  edit first = @places[..@size].first_where(piece => piece.id == id and piece.role is :pending)
    else return false

  first.role = :part
  true
}

// Returns whether the request was here.
pub fn Recent.remove(edit self, id: RequestId) -> Bool { @remove_where(piece => piece.id == id) }

// Returns false, and leaves the request all of its bytes, if it isn't here or there's no room.
pub fn Recent.apply(edit self, id: RequestId, range: Range, how: Edit) -> Bool {
  stripes = @divide(id, range) else return false
  if how is :weaken(:downgrade) {
    for edit piece in @places[..@size] {
      if piece.id == id and piece.starts_in(range) { piece.span.mode = :shared }
    }
  } else {
    _ = @remove_where(
      piece => piece.id == id and piece.starts_in(range) == (how is :weaken(:release))
    )
    @keep_present(id, stripes)
  }

  true
}

// Gives a request's bytes inside `range` to `part`. Returns false where `apply` would.
pub fn Recent.split_off(
  edit self,
  id: RequestId,
  range: Range,
  part: RequestId,
  part_stripes: StripeSet,
) -> Bool {
  stripes = @divide(id, range) else return false
  if @is_full() { return false }

  for edit piece in @places[..@size] {
    if piece.id == id and piece.starts_in(range) {
      (piece.id, piece.stripes) = (part, part_stripes)
    }
  }

  // Only one of the two can have been left with nothing.
  @keep_present(id, stripes)
  @keep_present(part, part_stripes)
  true
}

// Cuts a request's pieces until each is wholly inside `range` or wholly outside it, and returns the
// request's stripes. Returns none if it isn't here, or there's no room.
fn Recent.divide(edit self, id: RequestId, range: Range) -> StripeSet? {
  var stripes: StripeSet? = none, index = 0
  while index < @size {
    if @places[index].id == id {
      stripes = @places[index].stripes
      @places[index].role = :part
      if not (@cut(index, range.start) and @cut(index, range.end)) { return none }
    }

    index += 1
  }

  stripes
}

// Cuts a piece in two if it has bytes on both sides of `edge`. Returns false if there's no room.
fn Recent.cut(edit self, index: Int, edge: Offset) -> Bool {
  Range { start, end } = @places[index].span.range
  if not (start < edge < end) { return true }
  if @is_full() { return false }

  @push(@places[index])
  @places[index].span.range = Range { start, end: edge }
  @places[@size - 1].span.range = Range { start: edge, end }
  true
}

fn Recent.keep_present(edit self, id: RequestId, stripes: StripeSet) {
  if not @has(id) { @push(Piece { ..blank, id, stripes }) }
}

fn Recent.remove_where(edit self, test: fn(Piece) -> Bool) -> Bool {
  before = @size
  for index in reverse 0..before {
    if test(@places[index]) {
      @size -= 1
      @places[index] = @places[@size]
    }
  }

  @size < before
}

fn Piece.starts_in(self, range: Range) -> Bool { range.start <= @span.range.start < range.end }
