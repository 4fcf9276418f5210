// The spec, done the slow and obvious way: a list of requests in order of arrival, each with a mode
// for every byte. It shares no code with the lock table.

import ./samples { buffer_size, byte_modes }
import ./spans { Mode, Range, Span }

// A growth is a request too, until its lock absorbs it.
pub data ModelRequest {
  name: Int,
  bytes: List<Mode?>,
  grows: Int? = none,       // The name of a growth's lock.
  passed: List<Int> = [],   // The names of those that a growth passed when it asked.
  has_grown: Bool = false,  // Such a lock holds bytes that earlier requests may be waiting for.
}

pub data Model { requests: List<ModelRequest> = [], last_name: Int = 0 }

pub fn Model.add(edit self, wanted: [Span]) {
  @last_name += 1
  @requests.push(ModelRequest { name: @last_name, bytes: byte_modes(wanted) })
}

// Adds a lock on the span's free bytes. For a reader, a byte is busy if another request writes it,
// and for a writer, if another has it at all. Those that wait count too, by rule 11 in NOTES.md.
pub fn Model.add_free(edit self, wanted: Span) {
  var free = List<Span>()
  for byte in wanted.range.start..wanted.range.end {
    is_busy = @requests.any(other => match wanted.mode {
      :shared => other.bytes[byte] == :exclusive
      :exclusive => other.bytes[byte] is not none
    })

    if not is_busy {
      free.push(Span { ..wanted, range: Range { start: byte, end: byte + 1 } })
    }
  }

  @add(free)
}

// Adds a growth of the lock at `index`. Returns false, and adds nothing, if that's a deadlock.
pub fn Model.grow(edit self, index: Int, wanted: [Span]) -> Bool {
  held_up = @held_up_by(index)
  if held_up.any(at => @blockers(at) == 0 and clash(@requests[at].bytes, byte_modes(wanted))) {
    return false
  }

  (grows, passed) = (@requests[index].name, held_up.map(at => @requests[at].name))
  @add(wanted)
  edit growth = @requests[@requests.size - 1]
  (growth.grows, growth.passed) = (grows, passed)
  true
}

// Gives the bytes of the growth at `index` to its lock.
pub fn Model.absorb(edit self, index: Int) {
  at = @partner(index) else panic("only a growth is absorbed")
  for byte in 0..buffer_size {
    gained = @requests[index].bytes[byte]
    if gained == :exclusive or @requests[at].bytes[byte] is none {
      @requests[at].bytes[byte] = gained
    }
  }

  @requests[at].has_grown = true
  @requests.remove(index)
}

// The position of a growth's lock, or of a lock's growth.
pub fn Model.partner(self, index: Int) -> Int? {
  own = @requests[index]
  @requests.find_where(other => own.grows == other.name or other.grows == own.name)
}

// The positions of the requests that wait for the one at `index`, directly or through a chain.
pub fn Model.held_up_by(self, index: Int) -> List<Int> {
  var found = List<Int>(), left: List<Int> = [index]
  while left.pop() is some(ahead) {
    for at, request in @requests {
      is_own_growth = @requests[ahead].grows == request.name
      if not found.has(at) and (is_own_growth or @is_in_way(ahead, at)) {
        found.push(at)
        left.push(at)
      }
    }
  }

  found
}

pub fn Model.release(edit self, index: Int, range: Range) {
  for byte in range.start..range.end { @requests[index].bytes[byte] = none }
}

pub fn Model.downgrade(edit self, index: Int, range: Range) {
  edit bytes = @requests[index].bytes
  for byte in range.start..range.end {
    if bytes[byte] == :exclusive { bytes[byte] = :shared }
  }
}

// The part goes in line just behind the rest.
pub fn Model.split_off(edit self, index: Int, range: Range) {
  @requests.insert(index + 1, copy @requests[index])
  @last_name += 1
  @requests[index + 1].name = @last_name
  @release(index, range)
  @release(index + 1, Range { start: 0, end: range.start })
  @release(index + 1, Range { start: range.end, end: buffer_size })
}

// How many requests are in the way of the one at `index`.
pub fn Model.blockers(self, index: Int) -> Int {
  var count = 0
  for other in 0..@requests.size { count += Int(@is_in_way(other, index)) }
  count
}

fn Model.is_in_way(self, ahead: Int, behind: Int) -> Bool {
  (one, other) = (@requests[ahead], @requests[behind])
  if other.has_grown or other.grows == one.name or one.grows == other.name { return false }

  is_first = one.passed.has(other.name) or (ahead < behind and not other.passed.has(one.name))
  (one.has_grown or is_first) and clash(one.bytes, other.bytes)
}

// Whether some byte has a writer in one list, and anyone at all in the other.
pub fn clash(one: [Mode?], other: [Mode?]) -> Bool {
  for byte in 0..buffer_size {
    if one[byte] == :exclusive and other[byte] is not none { return true }
    if other[byte] == :exclusive and one[byte] is not none { return true }
  }

  false
}
