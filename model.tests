// The spec, done the slow and obvious way: a list of requests in order of arrival, each with a mode
// for every byte. It shares no code with the lock table.

import ./samples { buffer_size, byte_modes }
import ./spans { Mode, Range, Span }

pub data ModelRequest { bytes: List<Mode?> }
pub data Model { requests: List<ModelRequest> = [] }

pub fn Model.add(edit self, wanted: [Span]) {
  @requests.push(ModelRequest { bytes: byte_modes(wanted) })
}

pub fn Model.release(edit self, index: Int, range: Range) {
  for byte in range.start..range.end { @requests[index].bytes[byte] = none }
}

pub fn Model.downgrade(edit self, index: Int, range: Range) {
  edit bytes = @requests[index].bytes
  for byte in range.start..range.end {
    if bytes[byte] == :exclusive { bytes[byte] = :shared }
  }
}

// The part goes in line just behind the rest.
pub fn Model.split_off(edit self, index: Int, range: Range) {
  @requests.insert(index + 1, copy @requests[index])
  @release(index, range)
  @release(index + 1, Range { start: 0, end: range.start })
  @release(index + 1, Range { start: range.end, end: buffer_size })
}

// How many earlier requests conflict with the one at `index`.
pub fn Model.blockers(self, index: Int) -> Int {
  @requests[..index].count(earlier => clash(earlier.bytes, @requests[index].bytes))
}

// Whether some byte has a writer in one list, and anyone at all in the other.
pub fn clash(one: [Mode?], other: [Mode?]) -> Bool {
  for byte in 0..buffer_size {
    if one[byte] == :exclusive and other[byte] is not none { return true }
    if other[byte] == :exclusive and one[byte] is not none { return true }
  }

  false
}
