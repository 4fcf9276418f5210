import ./spans { writing }

type NarrowSize = Int where 0 <= it <= max_narrow_size

fn piece_list(span: Span) -> List<Span> { pieces_of(span).list() }

test "a span is cut at the edges of blocks, even at the largest offset" {
  expect piece_list(writing(5, 5)).is_empty()
  expect piece_list(writing(0, block_size)) == [writing(0, block_size)]
  expect piece_list(writing(5, block_size + 1))
    == [writing(5, block_size), writing(block_size, block_size + 1)]

  last = writing(Int.max_value() - 1, Int.max_value())
  expect piece_list(last) == [last]
}

test "pieces add up to their span, and are in its stripes" (end: Offset, size: NarrowSize) {
  span = writing(max(end - size, 0), end)
  pieces = piece_list(span)
  var reached = span.range.start
  for piece in pieces {
    expect piece.range.start == reached and is_one_piece(piece.range)
    reached = piece.range.end
  }

  expect reached == end and is_one_piece(span.range) == (pieces.size == 1)
  expect Set.of(StripeSet.covering(span.range).numbers().list())
    == Set.of(pieces.map(piece => stripe_of(piece.range.end - 1)))
}

test "offsets with a regular stride are spread over the stripes" {
  stride = each(block_size, 1 << 24, 1 << 32, 1 << 40)
  expect Set.of(List.filled_by(16, n => stripe_of(n * stride))).size >= 8
}

test "an id knows its home" (home: Home, serial: u32) {
  expect home_of(request_id(home, serial)) == home
  for other in 0..=central {
    expect has_home(request_id(home, serial), other) == (other == home)
  }
}
