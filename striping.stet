// How a buffer is divided among stripes, each of which has its own internal lock.
//
// The buffer is cut into blocks, and a hash deals them out, so that offsets with a regular stride
// don't all land in one stripe. A *piece* is the part of a span that's in one block.

import masks
import ./spans { Offset, Range, Span }

pub const block_size = 128 * 1024
const stripe_bits = 6
pub const stripe_count = 1 << stripe_bits

// A span that's longer than this is *wide*, and isn't cut into pieces, as there could be billions.
pub const max_narrow_size = 16 * block_size

internal type StripeNumber = Int where 0 <= it < stripe_count

pub fn is_wide(span: Span) -> Bool { span.range.end - span.range.start > max_narrow_size }

// Whether the range has some bytes, and they're all in one block.
pub fn is_one_piece(range: Range) -> Bool {
  not range.is_empty() and range.start / block_size == (range.end - 1) / block_size
}

pub fn stripe_of(byte: Offset) -> StripeNumber {
  Int((u64(byte / block_size) *% 0x9e37_79b9_7f4a_7c15) >> (64 - stripe_bits))
}

// It's empty if the span is.
pub fn first_piece(span: Span) -> Span {
  Range { start, end } = span.range
  size = min(end - start, block_size - start % block_size)
  Span { ..span, range: Range { start, end: start + size } }
}

// Calls `visit` with each of a span's pieces, in order.
pub inline fn each_piece<E>(span: Span, visit: fn(Span) fails E) fails E {
  var rest = span
  while not rest.range.is_empty() {
    piece = first_piece(rest)
    visit(piece)
    rest.range.start = piece.range.end
  }
}

internal type StripeSet { bits: u64 }

pub fn StripeSet.new() -> StripeSet { StripeSet { bits: 0 } }

pub fn StripeSet.full() -> StripeSet { StripeSet { bits: u64.max_value() } }

pub fn StripeSet.only(stripe: StripeNumber) -> StripeSet { StripeSet { bits: u64(1) << stripe } }

// Includes the stripe of every byte in the range. For a very long range, it includes all of them.
pub fn StripeSet.covering(range: Range) -> StripeSet {
  if range.end - range.start > stripe_count * block_size { return StripeSet.full() }

  var stripes = StripeSet()
  each_piece(Span { range, mode: :shared }, piece => stripes.add(stripe_of(piece.range.start)))
  stripes
}

pub fn StripeSet.add(edit self, stripe: StripeNumber) { @bits |= u64(1) << stripe }

pub fn StripeSet.includes(self, stripe: StripeNumber) -> Bool { (@bits >> stripe) & 1 == 1 }

pub fn StripeSet.without(self, stripe: StripeNumber) -> StripeSet {
  StripeSet { bits: @bits & ~(u64(1) << stripe) }
}

pub fn StripeSet.intersection(self, other: StripeSet) -> StripeSet {
  StripeSet { bits: @bits & other.bits }
}

// Returns the set's stripe, if it has exactly one.
pub fn StripeSet.single(self) -> StripeNumber? {
  if @bits.is_power_of_two() { masks.first_set_bit(@bits) } else { none }
}

pub fn StripeSet.numbers(self) -> StripeNumbers { StripeNumbers { bits: @bits } }

internal type StripeNumbers { bits: u64 }

pub StripeNumbers is Iterator {
  fn next(edit self) -> StripeNumber? {
    stripe = try StripeNumber.of(masks.first_set_bit(@bits))
    @bits = masks.clear_first_set_bit(@bits)
    stripe
  }
}

// Where a request's spans go. `wide` has the wide ones, and `stripes` have the others.
internal type Spread {
  pub readonly wide: List<Span> = [],
  pub readonly stripes: StripeSet,
  positions: List<List<Int>>,  // For each stripe, those of its spans.
}

pub fn Spread.new(spans: [Span]) -> Spread {
  var spread = Spread { stripes: StripeSet(), positions: List.filled(stripe_count, []) }
  for position, span in spans {
    if is_wide(span) {
      spread.wide.push(span)
      continue
    }

    for stripe in StripeSet.covering(span.range).numbers() {
      spread.positions[stripe].push(position)
      spread.stripes.add(stripe)
    }
  }

  spread
}

// Takes the same spans as `new` did.
pub fn Spread.pieces_in(self, stripe: StripeNumber, spans: [Span]) -> List<Span> {
  var pieces = List<Span>()
  for position in @positions[stripe] {
    each_piece(spans[position], piece => {
      if stripe_of(piece.range.start) == stripe { pieces.push(piece) }
    })
  }

  pieces
}

// The arbiter has an internal lock too, which is numbered after the stripes'.
pub const central = stripe_count

// A request's *home* is the stripe where it began, or else the arbiter.
pub type Home = Int where 0 <= it <= central

// Names a request, and says where its home is. No two of a buffer's requests have the same one.
pub type RequestId = Int

const ids_per_serial = 2 * stripe_count

pub fn request_id(home: Home, serial: Int) -> RequestId { serial * ids_per_serial + home }

pub fn home_of(id: RequestId) -> Home { id.floor_mod(ids_per_serial) }
