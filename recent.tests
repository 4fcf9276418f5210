import ./model { Model }
import ./samples { SmallRange, SmallSpan, buffer_size, byte_modes }

type FewSpans = List<SmallSpan> where 1 <= it.size <= capacity - 1

// Request 0 has the spans, and request 2 is a bystander.
fn recent_with(small: FewSpans) -> Recent {
  var recent = Recent()
  recent.push(Piece(2, spans.reading(0, buffer_size), StripeSet(), :sole))
  for each in small { recent.push(Piece(0, each.span(), StripeSet(), :granted)) }
  recent
}

test "an edit changes exactly its bytes, or is refused for lack of room" (
  small: FewSpans,
  cut: SmallRange,
  how: Edit,
) {
  var recent = recent_with(small), model = Model {}
  model.add(small.map(SmallSpan.span))
  range = cut.range()
  if recent.apply(0, range, how) {
    match how {
      :weaken(:release) => model.release(0, range)
      :weaken(:downgrade) => model.downgrade(0, range)
      :shrink => {
        model.split_off(0, range)
        model.requests.remove(0)
      }
    }
  } else {
    expect recent.room() == 0
  }

  expect recent.has(0) and byte_modes(recent.spans_of(0)) == model.requests[0].bytes
  expect recent.spans_of(2) == [spans.reading(0, buffer_size)]
}

test "a split moves exactly its bytes, or is refused for lack of room" (
  small: FewSpans,
  cut: SmallRange,
) {
  var recent = recent_with(small), model = Model {}
  model.add(small.map(SmallSpan.span))
  if recent.split_off(0, cut.range(), 1, StripeSet()) {
    model.split_off(0, cut.range())
  } else {
    expect recent.room() == 0 and not recent.has(1)
  }

  for id, request in model.requests {
    expect byte_modes(recent.spans_of(id)) == request.bytes
    expect recent.remove(id)
  }

  expect recent.pieces().map(piece => piece.id) == [2]
}

test "nothing is done for a request that isn't here" {
  var recent = Recent()
  expect not recent.remove(0)
  expect not recent.apply(0, spans.no_bytes.range, :weaken(:release)) and not recent.has(0)
}
