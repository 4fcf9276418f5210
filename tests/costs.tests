// How the work of a call grows with the numbers of ranges. These count steps, so a busy machine
// can't fail them. A call takes a step for whatever it stores, so they limit its memory too.

import random
import rangelock { Lock, Locks, Mode, Range, Span, acquire, reading, try_acquire, writing }
import runtime
import tasks

fn steps_so_far() -> Int {
  runtime.read(:test_steps) else panic("a test counts its steps")
}

// Counts the steps of `work` while there's a waiter for each of the requests, in their order.
fn steps_with_waiters<E>(requests: [List<Span>], work: fn() -> () fails E) -> Int {
  tasks.cancel_when(
    () => {
      _ = tasks.sleep(1s * requests.size)  // Lets the waiters join the line.
      before = steps_so_far()
      work()
      steps_so_far() - before
    },
    () => tasks.each_index(requests.size, n => {
      _ = tasks.sleep(1s * n)
      _lock = acquire(requests[n]) catch _ { return }
      _ = tasks.sleep(forever)
    }),
  )
}

// With four times as many ranges, work for each pair of them would take 16 times as many steps.
fn expect_linear<E>(count: Int, steps: fn(Int) -> Int fails E) {
  (small, large) = (steps(count), steps(4 * count))
  expect large <= 6 * small
}

fn span_of(mode: Mode, start: Int, end: Int) -> Span {
  if mode is :shared { reading(start, end) } else { writing(start, end) }
}

type Call = ask | ask_without_waiting | grow | grow_up_to_the_request

// Each of `count` requests has every byte of one that has `count` ranges.
fn steps_under_a_crowd(count: Int, call: Call, crowd_mode: Mode, stride: Int) -> Int {
  with Locks = rangelock.new() {
    (end, whole) = (count * stride, span_of(crowd_mode, 0, count * stride))
    wanted = List.filled_by(count, n => writing(n * stride, n * stride + stride / 2))
    var lock = acquire([]), requests: List<List<Span>> = List.filled_by(count, _ => [whole])
    if call is :grow_up_to_the_request { requests.push(wanted + [writing(end, end + 1)]) }

    steps_with_waiters(requests, () => match call {
      :ask => expect acquire(wanted, 1ms) fails :timed_out
      :ask_without_waiting => expect try_acquire(wanted) is none
      :grow => expect lock.grow(wanted, 1ms) fails tasks.CancelReason.timed_out
      :grow_up_to_the_request => expect not lock.try_grow([writing(end, end + 1)])
    })
  }
}

// The strides put the ranges in one block, in several, and in wide ranges.
test "a call's work grows with its ranges plus those that it meets, and not with their product" {
  (call, crowd_mode, stride) = (each(Call.all), each(Mode.all), each(2, 1 << 10, 8 << 20))
  expect_linear(100, count => steps_under_a_crowd(count, call, crowd_mode, stride))
}

const page_size = 16

// Each job makes the same calls, in files of two sizes.
fn expect_flat<E>(steps: fn(Int) -> Int fails E) {
  (small, large) = (steps(150), steps(2400))
  expect large <= 2 * small
}

fn header(page: Int, mode: Mode) -> Span { span_of(mode, page * page_size, page * page_size + 4) }

// What a request has of the pages from 1 on. Two requests' records are at different places.
type Shape = whole_file | headers | headers_and_records

fn Shape.spans(self, page_count: Int, record_at: Int) -> List<Span> {
  if self is :whole_file { return [reading(page_size, (page_count + 1) * page_size)] }

  var spans = List<Span>()
  for page in 1..=page_count {
    start = page * page_size + record_at
    spans.push(header(page, :shared))
    if self is :headers_and_records { spans.push(writing(start, start + 1)) }
  }

  spans
}

type Edit = downgrade | release | split_off

fn Edit.make(self, edit lock: Lock, page: Int) {
  Range { start, end } = header(page, :shared).range
  match self {
    :downgrade => lock.downgrade(start, end)
    :release => lock.release(start, end)
    :split_off => lock.split_off(start, end).unlock()
  }
}

fn random_pages(page_count: Int) -> List<Int> {
  var pages = List.filled_by(page_count, n => n + 1), rng = random.new(1)
  rng.shuffle(edit pages)
  copy pages[..100]
}

// The first edit isn't counted, since it may have to read two lists to find where they conflict.
fn steps_of_a_pass(page_count: Int, held: [Span], requests: [List<Span>], edit_made: Edit) -> Int {
  with Locks = rangelock.new() {
    var lock = acquire(held), first_edit = 0
    pages = random_pages(page_count)
    steps = steps_with_waiters(
      requests,
      () => for turn, page in pages {
        before = steps_so_far()
        lock.grow([header(page, :exclusive)], 0s)
        edit_made.make(edit lock, page)
        if turn == 0 { first_edit = steps_so_far() - before }
      },
    )

    steps - first_edit
  }
}

test "editing one header takes no longer for the other ranges of the lock, or of its waiters" {
  (held, wanted, edit_made) = (each(Shape.all), each(Shape.all), each(Edit.all))
  (waiter_count, is_blocked_at_end) = (each(1, 2), each(false, true))
  expect_flat(page_count => {
    far_page = if is_blocked_at_end { page_count + 1 } else { 0 }
    requests = List.filled_by(
      waiter_count,
      n => wanted.spans(page_count, 10 + n) + [header(far_page, :shared)],
    )
    steps_of_a_pass(
      page_count,
      held.spans(page_count, 6) + [header(far_page, :exclusive)],
      requests,
      edit_made,
    )
  })
}

test "editing one header takes no longer in a larger file, past a backup that's held up by a chain" {
  edit_made = each(Edit.all)
  expect_flat(page_count => {
    link: List<Span> = [header(0, :exclusive), header(page_count + 1, :exclusive)]
    steps_of_a_pass(
      page_count,
      Shape.headers.spans(page_count, 6) + [header(0, :shared)],
      [link, Shape.whole_file.spans(page_count + 1, 10)],
      edit_made,
    )
  })
}

// The editor takes each header before it gives up the last.
fn steps_hand_over_hand(page_count: Int, held: Shape, wanted: Shape) -> Int {
  with Locks = rangelock.new() {
    pages = random_pages(page_count)
    var lock = acquire(held.spans(page_count, 6) + [header(pages[0], :exclusive)])
    steps_with_waiters(
      [wanted.spans(page_count, 10)],
      () => for turn in 1..pages.size {
        lock.grow([header(pages[turn], :exclusive)], 0s)
        Edit.downgrade.make(edit lock, pages[turn - 1])
      },
    )
  }
}

test "editing one header takes no longer in a larger file, if the waiter's conflict keeps moving" {
  (held, wanted) = each((Shape.whole_file, Shape.headers), (Shape.headers, Shape.whole_file))
  expect_flat(page_count => steps_hand_over_hand(page_count, held, wanted))
}

type Deal = side_by_side | spread_evenly | shuffled

// Each writer's records. No two writers have one in common.
fn Deal.requests(self, writer_count: Int, records_each: Int) -> List<List<Span>> {
  var records = List.filled_by(writer_count * records_each, n => if self is :spread_evenly {
    n / records_each + n % records_each * writer_count
  } else {
    n
  })

  var rng = random.new(1)
  if self is :shuffled { rng.shuffle(edit records) }

  records.chunks(records_each).map(own => own.map(n => writing(2 + 2 * n, 3 + 2 * n)))
}

// The lock holds up the backups, and through them the writers.
fn steps_past(writers: [List<Span>], backup_count: Int) -> Int {
  with Locks = rangelock.new() {
    var lock = acquire([writing(0, 1)])
    backups: List<List<Span>> = List.filled_by(backup_count, _ => [reading(0, 1 << 30)])
    steps_with_waiters(backups + writers, () => lock.grow([writing(0, 1 << 30)], 0s))
  }
}

test "a growth's work is in proportion to the ranges that it passes, however they're dealt" {
  (deal, records_each, backup_count) = (each(Deal.all), each(4, 32, 1200), each(1, 50))
  expect_linear(
    max(4800 / records_each, 4),
    count => steps_past(deal.requests(count, records_each), backup_count),
  )
}
