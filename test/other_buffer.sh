#!/bin/sh
# Checks that each call refuses another buffer's Lock. That ends the process, so a test can't.
set -e
mkdir -p tmp
cat > tmp/other_buffer.stet <<'END'
import rangelock { Locks, writing }

fn main() {
  [call, digits, other_digits] = Env.args() else panic("it takes a call and two sizes")
  size = digits.to_int() else panic("the size has to be a number")
  other_size = other_digits.to_int() else panic("the size has to be a number")
  with Locks = rangelock.new() {
    var lock = rangelock.acquire([writing(0, size)])
    with Locks = rangelock.new() {
      // The same request gets the same id in this buffer, so the call would find this lock.
      _victim = rangelock.acquire([writing(0, other_size)])
      match "{call}" {
        "release" => lock.release(0, 5)
        "shrink_to" => lock.shrink_to(0, 5)
        "downgrade" => lock.downgrade(0, 5)
        "split_off" => {
          _part = lock.split_off(0, 5)
          panic("the split was made")
        }
        "grow" => lock.grow([writing(0, 5)])
        "try_grow" => _ = lock.try_grow([writing(0, 10)])
        "held" => _ = lock.held()
        "unlock" => lock.unlock()
        else => {}
      }
    }
  }
}
END
stet build tmp/other_buffer.stet --dev -o tmp/other_buffer

expect_refusal() {
  if output=$(tmp/other_buffer "$@" 2>&1) ||
    ! echo "$output" | grep -q "under the Locks of another buffer"; then
    echo "another buffer's lock was accepted, for $*: $output"
    exit 1
  fi
}

expect_refusal try_grow 1073741824 10

# A stripe grants the first size, and the arbiter the second.
for size in 10 1000000000; do
  tmp/other_buffer nothing $size $size
  for call in release shrink_to downgrade split_off grow try_grow held unlock; do
    expect_refusal $call $size $size
  done
done
