import ./spans { reading, writing }

const here = StripeSet.only(0)

fn Stripe.hold(edit self, span: Span) -> RequestId { @claim_first(span, :sole) }

test "a piece blocks the claims that conflict with it, whether it's recent or settled" {
  var stripe = Stripe(0)
  reader = stripe.hold(reading(10, 20))
  expect stripe.hold(writing(19, 30)) fails :busy
  if each(true, false) {
    stripe.settle()
    expect stripe.hold(writing(19, 30)) fails :unsuited
  }

  expect stripe.has_holder_in_way(writing(19, 30)) and not stripe.has_holder_in_way(reading(0, 30))
  expect stripe.try_held(reader, 10) == [reading(10, 20)] and stripe.records.is_empty()
  expect stripe.try_end(reader, 10)
  expect stripe.hold(writing(19, 30)) succeeds
}

test "a stranger is frozen, and keeps its marks until the arbiter has been told of its end" {
  var stripe = Stripe(0)
  writer = stripe.hold(writing(10, 20))
  expect stripe.freeze_strangers([reading(0, 11)]) == [writer]
  expect not stripe.try_edit(writer, Range { start: 0, end: 15 }, :weaken(:release))
  expect stripe.try_split_off(writer, Range { start: 0, end: 15 }) is none
  expect stripe.marks_of(writer) == [writing(10, 20)]

  stripe.note_known(writer)
  expect stripe.freeze_strangers([reading(0, 11)]).is_empty()
  expect not stripe.try_end(writer, 10) and stripe.freeze(writer, none) is none
  expect stripe.hold(reading(0, 11)) fails :busy
  stripe.unmark(writer, 10)
  expect stripe.hold(reading(0, 11)) succeeds
}

test "a request that's met while it's pending holds nothing, and can't go on" {
  var stripe = Stripe(0)
  pending = stripe.claim_first(writing(0, 10), :pending)
  expect not stripe.has_holder_in_way(writing(0, 10))
  expect stripe.freeze(pending, none) is none
  expect stripe.claim_next(pending, writing(20, 30), true) fails :busy
  expect stripe.commit(pending, here) fails :busy
}

test "marks follow the arbiter's releases and splits" {
  var stripe = Stripe(0)
  (whole, part) = (request_id(striping.central, 1), request_id(striping.central, 2))
  stripe.mark(whole, [writing(0, 30)])
  stripe.weaken_marks(whole, Range { start: 10, end: 20 }, :release)
  stripe.split_marks(whole, Range { start: 5, end: 25 }, part)
  expect stripe.marks_of(whole) == [writing(0, 5), writing(25, 30)]
  stripe.unmark(whole, 0)
  expect stripe.hold(writing(10, 20)) succeeds
  expect stripe.hold(writing(0, 5)) succeeds
  expect stripe.hold(reading(24, 25)) fails :unsuited
}

test "the newest fence turns away the claims that conflict with it" {
  var stripe = Stripe(0)
  stripe.move_fence(Fence { span: reading(0, 100), version: 2 })
  stripe.move_fence(Fence { version: 1 })
  expect stripe.hold(writing(99, 101)) fails :unsuited
  expect stripe.hold(reading(99, 101)) succeeds
}
