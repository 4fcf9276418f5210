import ./spans { reading, writing }

const holder = request_id(0, 1)

fn Arbiter.ask(edit self, id: RequestId, span: Span, strangers: [Stranger]) -> Bool {
  _ = @decide(id, Footprint([span]), strangers, true, _ => {})
  @is_granted(id)
}

fn holding(span: Span) -> Stranger { Stranger { id: holder, held: Footprint([span]) } }

test "a stranger is admitted once, and a stale report doesn't give it back what it has released" {
  var judge = Arbiter()
  (first, second) = (judge.begin([]).0, judge.begin([]).0)
  expect not judge.ask(first, reading(0, 1), [holding(writing(0, 10))])
  judge.weaken(holder, Range { start: 5, end: 10 }, :release, _ => {})
  expect judge.ask(second, writing(5, 10), [holding(writing(0, 10))])
  judge.end(holder, _ => {})
  expect judge.is_granted(first)
}

test "a stranger that ends before it's reported blocks nobody, whoever says that it has ended" {
  var judge = Arbiter()
  late = judge.begin([]).0
  if each(true, false) {
    judge.end(holder, _ => {})
  } else {
    expect judge.ask(judge.begin([]).0, writing(5, 10), [Stranger { id: holder, held: none }])
  }

  expect judge.ask(late, reading(0, 1), [holding(writing(0, 10))]) and not judge.knows(holder)
}

test "the fence covers every wide request, and shrinks as they do" {
  var judge = Arbiter()
  (first, second) = (judge.begin([reading(0, 10)]).0, judge.begin([writing(20, 30)]).0)
  expect judge.ask(first, reading(0, 10), []) and not judge.swept.covers(writing(20, 30))
  expect judge.ask(second, writing(20, 30), [])
  expect judge.swept.spans() == [reading(0, 10), writing(20, 30)]

  part = judge.split_off(second, Range { start: 25, end: 30 })
  judge.weaken(part, Range { start: 25, end: 27 }, :release, _ => {})
  for (id, fenced_from) in [(first, 0), (second, 20), (part, 27)] {
    judge.end(judge.begin([]).0, _ => {})
    expect judge.fence.span == writing(fenced_from, 30)
    judge.end(id, _ => {})
  }

  judge.end(judge.begin([]).0, _ => {})
  expect judge.fence.span == no_bytes and judge.inquiries.is_empty() and judge.tickets.is_empty()
}

test "a span is swept until a sweep of it has been reported, and again once the fence has shrunk" {
  var judge = Arbiter()
  (first, _) = judge.begin([reading(0, 10)])
  (second, unswept) = judge.begin([reading(0, 10)])
  expect unswept == [reading(0, 10)] and judge.ask(first, reading(0, 10), [])

  (third, rest) = judge.begin([reading(0, 2), writing(3, 4), reading(5, 11)])
  expect rest == [writing(3, 4), reading(5, 11)]
  for id in [first, second, third] {
    judge.end(id, _ => {})
  }

  judge.end(judge.begin([]).0, _ => {})
  expect judge.begin([reading(0, 2)]).1 == [reading(0, 2)]
}

test "the list of swept spans stays short" {
  var judge = Arbiter()
  for n in 0..3 * max_swept {
    span = writing(2 * n, 2 * n + 1)
    expect judge.ask(judge.begin([span]).0, span, [])
    expect judge.swept.covers(span) and judge.swept.spans().size <= max_swept
  }
}
