import ./spans { reading, writing }

const holder = request_id(0, 1)

fn Arbiter.ask(edit self, id: RequestId, span: Span, rivals: [Rival]) -> Bool {
  _ = @decide(id, Footprint([span]), rivals, true, _ => {})
  @is_granted(id)
}

fn holding(span: Span) -> Rival { Rival { id: holder, held: Footprint([span]) } }

test "a rival is admitted once, and a stale report doesn't give it back what it has released" {
  var judge = Arbiter()
  (first, second) = (judge.begin(no_bytes), judge.begin(no_bytes))
  expect not judge.ask(first, reading(0, 1), [holding(writing(0, 10))])
  judge.weaken(holder, Range { start: 5, end: 10 }, :release, _ => {})
  expect judge.ask(second, writing(5, 10), [holding(writing(0, 10))])
  judge.end(holder, _ => {})
  expect judge.is_granted(first)
}

test "a rival that ends before it's reported blocks nobody, whoever says that it has ended" {
  var judge = Arbiter()
  late = judge.begin(no_bytes)
  if each(true, false) {
    judge.end(holder, _ => {})
  } else {
    expect judge.ask(judge.begin(no_bytes), writing(5, 10), [Rival { id: holder, held: none }])
  }

  expect judge.ask(late, reading(0, 1), [holding(writing(0, 10))]) and not judge.knows(holder)
}

test "the fence covers every wide request, and shrinks as they do" {
  var judge = Arbiter()
  (first, second) = (judge.begin(reading(0, 10)), judge.begin(writing(20, 30)))
  expect judge.ask(first, reading(0, 10), []) and not judge.is_fence_up
  expect judge.ask(second, writing(20, 30), []) and judge.is_fence_up

  part = judge.split_off(second, Range { start: 25, end: 30 })
  judge.weaken(part, Range { start: 25, end: 27 }, :release, _ => {})
  for (id, fenced_from) in [(first, 0), (second, 20), (part, 27)] {
    judge.end(judge.begin(no_bytes), _ => {})
    expect judge.fence.span == writing(fenced_from, 30)
    judge.end(id, _ => {})
  }

  judge.end(judge.begin(no_bytes), _ => {})
  expect judge.fence.span == no_bytes and judge.inquiries.is_empty() and judge.tickets.is_empty()
}
