#!/bin/sh
# Checks that a program can't copy a buffer's locks. Each copy would grant the same bytes, and would
# take the other's Lock for its own.
set -e
mkdir -p tmp

check() {
  cat > tmp/copies.stet <<END
import rangelock { Locks, writing }

fn main() {
  var buffers = $1
  with Locks = buffers.remove(0) { rangelock.acquire([writing(0, 10)]).unlock() }
}
END
  stet check tmp/copies.stet 2>&1
}

separate='List.filled_by(2, _ => rangelock.new())'
check "$separate" > /dev/null
for copies in 'List.filled(2, rangelock.new())' "$separate.map(one => copy one)"; do
  if output=$(check "$copies") || ! echo "$output" | grep -q "be copied"; then
    echo "$copies wasn't refused as a copy: $output"
    exit 1
  fi
done
