// How a buffer is divided among stripes, each of which has its own internal lock.
//
// The buffer is cut into blocks, and a hash deals them out, so that offsets with a regular stride
// don't all land in one stripe. A *piece* is the part of a span that's in one block.

import masks
import ./spans { Offset, Range, Span, Mode, has_byte, is_in }

pub const block_size = 128 * 1024
const stripe_bits = 6
pub const stripe_count = 1 << stripe_bits

// A span that's longer than this is *wide*, and isn't cut into pieces, as there could be billions.
pub const max_narrow_size = 16 * block_size

internal type StripeNumber = Int where 0 <= it < stripe_count

pub fn is_wide(span: Span) -> Bool { span.range.end - span.range.start > max_narrow_size }

// Whether the range has some bytes, and they're all in one block.
pub fn is_one_piece(range: Range) -> Bool {
  claim if result { is_in_stripe(range, stripe_of(range.start)) }

  not range.is_empty() and range.start / block_size == (range.end - 1) / block_size
}

pub fn stripe_of(byte: Offset) -> StripeNumber {
  Int((u64(byte / block_size) *% 0x9e37_79b9_7f4a_7c15) >> (64 - stripe_bits))
}

pub spec fn is_in_stripe(range: Range, stripe: Int) -> Bool {
  every byte: Offset {
    if is_in(range, byte) { stripe_of(byte) == stripe }
  }
}

// It's empty if the span is.
pub fn first_piece(span: Span) -> Span {
  claim result.mode == span.mode and result.range.start == span.range.start
  claim result.range.end <= span.range.end and result.range.is_empty() == span.range.is_empty()
  claim is_in_stripe(result.range, stripe_of(span.range.start))

  Range { start, end } = span.range
  size = min(end - start, block_size - start % block_size)
  Span { ..span, range: Range { start, end: start + size } }
}

// Yields a span's pieces, in order.
pub fn pieces_of(span: Span) -> Pieces { Pieces { rest: span } }

internal type Pieces { pub readonly rest: Span }

pub Pieces is Iterator {
  fn next(edit self) -> Span? {
    if @rest.range.is_empty() { return none }

    piece = first_piece(@rest)
    @rest.range.start = piece.range.end
    piece
  }
}

// Whether these are the last of the span's pieces.
pub spec fn Pieces.finish(self, span: Span) -> Bool {
  span.range.start <= @rest.range.start
    and @rest.range.end == span.range.end
    and @rest.mode == span.mode
}

internal type StripeSet { bits: u64 }

pub fn StripeSet.new() -> StripeSet {
  claim every each: StripeNumber { not result.includes(each) }

  StripeSet { bits: 0 }
}

pub fn StripeSet.full() -> StripeSet {
  claim every each: StripeNumber { result.includes(each) }

  StripeSet { bits: u64.max_value() }
}

pub fn StripeSet.only(stripe: StripeNumber) -> StripeSet {
  claim every each: StripeNumber { result.includes(each) == (each == stripe) }

  StripeSet { bits: u64(1) << stripe }
}

// Includes the stripe of every byte in the range. For a very long range, it includes all of them.
pub fn StripeSet.covering(range: Range) -> StripeSet {
  claim every byte: Offset {
    if is_in(range, byte) { result.includes(stripe_of(byte)) }
  }

  if range.end - range.start > stripe_count * block_size { return StripeSet.full() }

  var stripes = StripeSet()
  span = Span { range, mode: :shared }
  for piece in pieces_of(span) {
    invariant every byte: Offset {
      if range.start <= byte < _rest.rest.range.start { stripes.includes(stripe_of(byte)) }
    }

    stripes.add(stripe_of(piece.range.start))
  }

  stripes
}

pub fn StripeSet.add(edit self, stripe: StripeNumber) {
  claim every each: StripeNumber {
    @includes(each) == ((old self).includes(each) or each == stripe)
  }

  @bits |= u64(1) << stripe
}

pub fn StripeSet.includes(self, stripe: StripeNumber) -> Bool { (@bits >> stripe) & 1 == 1 }

pub fn StripeSet.without(self, stripe: StripeNumber) -> StripeSet {
  claim every each: StripeNumber {
    result.includes(each) == (@includes(each) and each != stripe)
  }

  StripeSet { bits: @bits & ~(u64(1) << stripe) }
}

pub fn StripeSet.union(self, other: StripeSet) -> StripeSet {
  claim every each: StripeNumber {
    result.includes(each) == (@includes(each) or other.includes(each))
  }

  StripeSet { bits: @bits | other.bits }
}

pub fn StripeSet.intersection(self, other: StripeSet) -> StripeSet {
  claim every each: StripeNumber {
    result.includes(each) == (@includes(each) and other.includes(each))
  }

  StripeSet { bits: @bits & other.bits }
}

// Returns the set's stripe, if it has exactly one.
pub fn StripeSet.single(self) -> StripeNumber? {
  claim if result is some(stripe) {
    every each: StripeNumber { @includes(each) == (each == stripe) }
  }

  if @bits.is_power_of_two() { masks.first_set_bit(@bits) } else { none }
}

pub fn StripeSet.numbers(self) -> StripeNumbers {
  claim every each: StripeNumber { result.remaining().has(each) == @includes(each) }

  StripeNumbers { bits: @bits }
}

internal type StripeNumbers { bits: u64 }

pub StripeNumbers is Iterator {
  fn next(edit self) -> StripeNumber? {
    claim if result is some(stripe) {
      (old self).remaining() == [stripe] + @remaining()
    } else {
      (old self).remaining().is_empty()
    }

    stripe = try StripeNumber.of(masks.first_set_bit(@bits))
    @bits = masks.clear_first_set_bit(@bits)
    stripe
  }
}

pub spec fn StripeNumbers.remaining(self) -> [StripeNumber] {
  decreases @bits
  claim every each: StripeNumber { result.has(each) == has_bit(@bits, each) }

  if @bits == 0 { return [] }
  [masks.first_set_bit(@bits)]
    + StripeNumbers { bits: masks.clear_first_set_bit(@bits) }.remaining()
}

// Where a request's spans go. `wide` has the wide ones, and `stripes` have the others.
internal type Spread {
  pub readonly wide: List<Span> = [],
  pub readonly stripes: StripeSet,
  positions: List<List<Int>>,  // For each stripe, those of its spans.
}

pub fn Spread.new(spans: [Span]) -> Spread {
  claim result.wide == spans.filter(span => is_wide(span))
  claim result.lists(spans, spans.size)

  var spread = Spread { stripes: StripeSet(), positions: List.filled(stripe_count, []) }
  for position, span in spans {
    if is_wide(span) {
      spread.wide.push(span)
    } else {
      spread.add(position, StripeSet.covering(span.range))
    }
  }

  spread
}

fn Spread.add(edit self, position: Int, stripes: StripeSet) {
  claim every stripe: StripeNumber {
    every each: Int {
      if (old self).has(stripe, each) or (each == position and stripes.includes(stripe)) {
        @has(stripe, each)
      }
    }
  }

  for stripe in stripes.numbers() {
    invariant every at: StripeNumber {
      every each: Int {
        if (old self).has(at, each) { @has(at, each) }
      }
    }

    invariant every at: StripeNumber {
      if stripes.includes(at) { _rest.remaining().has(at) or @has(at, position) }
    }

    @positions[stripe].push(position)
    @stripes.add(stripe)
  }
}

// Takes the same spans as `new` did.
pub fn Spread.pieces_in(self, stripe: StripeNumber, spans: [Span]) -> List<Span> {
  claim every byte: Offset {
    every mode: Mode {
      has_byte(result, byte, mode)
        == (stripe_of(byte) == stripe and picks_byte(spans, @positions[stripe], byte, mode))
    }
  }

  var pieces = List<Span>()
  for index, position in @positions[stripe] {
    invariant every byte: Offset {
      every mode: Mode {
        has_byte(pieces, byte, mode)
          == (stripe_of(byte) == stripe
            and picks_byte(spans, @positions[stripe][..index], byte, mode))
      }
    }

    add_pieces(edit pieces, spans[position], stripe)
  }

  pieces
}

// Adds those of the span's pieces that are in the stripe.
fn add_pieces(edit pieces: List<Span>, span: Span, stripe: StripeNumber) {
  claim every byte: Offset {
    every mode: Mode {
      has_byte(pieces, byte, mode)
        == (has_byte(old pieces, byte, mode)
          or (is_in(span.range, byte) and mode == span.mode and stripe_of(byte) == stripe))
    }
  }

  for piece in pieces_of(span) {
    invariant _rest.finish(span)
    invariant every byte: Offset {
      every mode: Mode {
        has_byte(pieces, byte, mode)
          == (has_byte(old pieces, byte, mode)
            or (span.range.start <= byte < _rest.rest.range.start
              and mode == span.mode
              and stripe_of(byte) == stripe))
      }
    }

    if stripe_of(piece.range.start) == stripe { pieces.push(piece) }
  }
}

// The pieces add up to the spans. Each byte of a span that isn't wide is in a piece of its own
// stripe, which is among the spread's, and no piece has a byte that the spans don't.
pub proof fn pieces_add_up(spans: List<Span>, stripe: StripeNumber, byte: Offset, mode: Mode) {
  claim if Spread(spans) returns spread {
    if spread.pieces_in(stripe, spans) returns pieces {
      (if has_byte(pieces, byte, mode) {
        stripe == stripe_of(byte) and has_byte(spans, byte, mode)
      })
        and every span in spans {
          if is_in(span.range, byte) and not is_wide(span) and stripe == stripe_of(byte) {
            spread.stripes.includes(stripe) and has_byte(pieces, byte, span.mode)
          }
        }
    }
  }
}

spec fn Spread.has(self, stripe: StripeNumber, position: Int) -> Bool {
  @stripes.includes(stripe) and stripe < @positions.size and @positions[stripe].has(position)
}

// Whether each of the first `count` spans is wide, or is listed in the stripes of all of its bytes.
spec fn Spread.lists(self, spans: [Span], count: Int) -> Bool {
  every position, span in spans {
    every byte: Offset {
      if position < count and is_in(span.range, byte) and not is_wide(span) {
        @has(stripe_of(byte), position)
      }
    }
  }
}

// Whether one of the spans at these positions has this byte, in this mode.
spec fn picks_byte(spans: [Span], positions: [Int], byte: Int, mode: Mode) -> Bool {
  any position in positions {
    spans.get(position) is some(span) and is_in(span.range, byte) and span.mode == mode
  }
}

// The arbiter has an internal lock too, which is numbered after the stripes'.
pub const central = stripe_count

// A request's *home* is the stripe where it began, or else the arbiter.
pub type Home = Int where 0 <= it <= central

// Names a request, and says where its home is. No two of a buffer's requests have the same one.
pub type RequestId = Int

const ids_per_serial = 2 * stripe_count

pub fn request_id(home: Home, serial: Int) -> RequestId { serial * ids_per_serial + home }

pub fn home_of(id: RequestId) -> Home { id.floor_mod(ids_per_serial) }

// Unlike `home_of`, this takes any number, so a proof knows that it returns.
pub fn has_home(id: RequestId, home: Home) -> Bool { id.floor_mod(ids_per_serial) == home }
