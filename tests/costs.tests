// How the work of a call grows with the numbers of ranges. These count steps, so a busy machine
// can't fail them. A call takes a step for whatever it stores, so they limit its memory too.

import rangelock { Locks, Mode, Span, acquire, reading, try_acquire, writing }
import runtime
import tasks

fn steps_so_far() -> Int {
  runtime.read(:test_steps) else panic("a test counts its steps")
}

// Counts the steps of `work` while there's a waiter for each of the requests, in their order.
fn steps_with_waiters<E>(requests: [List<Span>], work: fn() -> () fails E) -> Int {
  tasks.cancel_when(
    () => {
      _ = tasks.sleep(1h)  // Lets the waiters join the line.
      before = steps_so_far()
      work()
      steps_so_far() - before
    },
    () => tasks.each_index(requests.size, n => {
      _ = tasks.sleep(1s * n)
      _lock = acquire(requests[n]) catch _ { return }
      _ = tasks.sleep(forever)
    }),
  )
}

// With four times as many ranges, work for each pair of them would take 16 times as many steps.
fn expect_linear<E>(count: Int, steps: fn(Int) -> Int fails E) {
  expect steps(4 * count) <= 6 * steps(count)
}

fn span_of(mode: Mode, start: Int, end: Int) -> Span {
  if mode is :shared { reading(start, end) } else { writing(start, end) }
}

type Call = ask | ask_without_waiting | grow | grow_up_to_the_request

// Each of `count` requests has every byte of one that has `count` ranges.
fn steps_under_a_crowd(count: Int, call: Call, crowd_mode: Mode, stride: Int) -> Int {
  with Locks = rangelock.new() {
    (end, whole) = (count * stride, span_of(crowd_mode, 0, count * stride))
    wanted = List.filled_by(count, n => writing(n * stride, n * stride + stride / 2))
    var lock = acquire([]), requests: List<List<Span>> = List.filled_by(count, _ => [whole])
    if call is :grow_up_to_the_request { requests.push(wanted + [writing(end, end + 1)]) }

    steps_with_waiters(requests, () => match call {
      :ask => expect acquire(wanted, 1ms) fails :timed_out
      :ask_without_waiting => expect try_acquire(wanted) is none
      :grow => expect lock.grow(wanted, 1ms) fails tasks.CancelReason.timed_out
      :grow_up_to_the_request => expect not lock.try_grow([writing(end, end + 1)])
    })
  }
}

// The strides put the ranges in one block, in several, and in wide ranges.
test "a call's work grows with its ranges plus those that it meets, and not with their product" {
  (call, crowd_mode, stride) = (each(Call.all), each(Mode.all), each(2, 1 << 10, 8 << 20))
  expect_linear(100, count => steps_under_a_crowd(count, call, crowd_mode, stride))
}
