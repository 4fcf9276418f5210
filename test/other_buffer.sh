#!/bin/sh
# Checks that each call refuses another buffer's Lock. That ends the process, so a test can't.
set -e
mkdir -p tmp
cat > tmp/other_buffer.stet <<'END'
import rangelock { Locks, writing }

fn main() {
  [call, ..] = Env.args() else panic("it takes a call and three sizes")
  [size, other_size, end] = Env.args()[1..].filter_map(digits => digits.to_int())
    else panic("the sizes have to be three numbers")
  with Locks = rangelock.new() {
    var lock = rangelock.acquire([writing(0, size)])
    with Locks = rangelock.new() {
      // The same request gets the same id in this buffer, so the call would find this lock.
      _victim = rangelock.acquire([writing(0, other_size)])
      match "{call}" {
        "release" => lock.release(0, end)
        "shrink_to" => lock.shrink_to(0, end)
        "downgrade" => lock.downgrade(0, end)
        "split_off" => {
          _part = lock.split_off(0, end)
          panic("the split was made")
        }
        "grow" => lock.grow([writing(0, end)])
        "try_grow" => _ = lock.try_grow([writing(0, end)])
        "held" => _ = lock.held()
        "unlock" => lock.unlock()
        else => {}
      }
    }
  }
}
END
stet build tmp/other_buffer.stet --dev -o tmp/other_buffer

expect_refusal() {
  if output=$(tmp/other_buffer "$@" 2>&1) ||
    ! echo "$output" | grep -q "under the Locks of another buffer"; then
    echo "another buffer's lock was accepted, for $*: $output"
    exit 1
  fi
}

expect_refusal try_grow 1073741824 10 10

# These are for no bytes, one piece, several, and a wide range, which only the arbiter grants.
sizes="0 10 1000000 1000000000"
for size in $sizes; do
  for other_size in $sizes; do
    tmp/other_buffer nothing $size $other_size 0
    for end in 0 5 2000000000; do
      for call in release shrink_to downgrade split_off grow try_grow held unlock; do
        expect_refusal $call $size $other_size $end
      done
    done
  done
done
