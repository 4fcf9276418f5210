// Which of a growth's rivals its lock holds up, directly or through a chain of others.
//
// The search starts from the rivals, and follows what they wait for. So its time doesn't depend on
// how many ranges the lock has, or on who waits for those.

part of lock_table

// Only this many of a request's spans are remembered as searched, since each may move the others.
const max_remembered = 32

// Returns those requests and everything that they wait for, from the latest in line to the
// earliest. It doesn't look past one that conflicts with the lock.
//
// Bytes aren't searched twice, so a line of writers takes time in proportion to its length, and not
// to its square. Whatever is ahead of a request on those bytes was ahead of the later one too.
fn LockTable.follow_chains(self, starts: [Owner], lock: Owner, near: Offset) -> List<Owner> {
  var line = List<Owner>(), frontier = Frontier {}, searched = Footprint([])
  for slot in starts { frontier.add(@requests, slot) }

  while frontier.left.pop(is_later) is some(Place { slot, arrival }) {
    line.push(slot)
    if @partners.get(slot) is some(partner) { frontier.add(@requests, partner) }
    if @blockers[slot] == 0 or @requests.conflict(lock, slot, near) { continue }

    for index, span in @requests.at(slot).footprint
        .spans()
        .filter(own => not searched.covers(own)) {
      var items = List<Item>()
      @requests.trees.find_conflicts(span, edit items)
      for item in items {
        if @requests.at(item.owner).arrival < arrival { frontier.add(@requests, item.owner) }
      }

      if index < max_remembered { _ = searched.strengthen([span]) }
    }
  }

  line
}

// Takes what `follow_chains` returned, and leaves out those that the lock holds up.
fn LockTable.not_held_up(self, line: [Owner], lock: Owner, near: Offset) -> List<Owner> {
  var held_up = Group { large: [lock], small: SpanTrees() }, others = List<Owner>()
  for slot in reverse line {
    // A growing lock waits for whatever its growth does.
    if @waits_for_any(slot, held_up, near)
        or (@partners.get(slot) is some(partner) and @waits_for_any(partner, held_up, near)) {
      held_up.add(@requests, slot)
    } else {
      others.push(slot)
    }
  }

  others
}

// None of the group may be later in line.
fn LockTable.waits_for_any(self, slot: Owner, group: Group, near: Offset) -> Bool {
  @blockers[slot] > 0 and group.conflicts_with(@requests, slot, near)
}

type Place { slot: Owner, arrival: Int }

fn is_later(one: Place, other: Place) -> Bool { one.arrival > other.arrival }

// The requests that have been found, and those of them that haven't been followed yet.
type Frontier { found: Set<Owner> = Set(), left: Heap<Place> = Heap() }

fn Frontier.add(edit self, requests: Requests, slot: Owner) {
  if @found.add(slot) {
    @left.push(Place { slot, arrival: requests.at(slot).arrival }, is_later)
  }
}

// A request with more spans than this is quicker to search where it is than to copy.
const max_copied_spans = 1000

// Some requests, kept so that it's quick to tell whether another conflicts with any of them.
type Group { large: List<Owner>, small: SpanTrees }

fn Group.add(edit self, requests: Requests, slot: Owner) {
  spans = requests.at(slot).footprint.spans()
  if spans.size > max_copied_spans { @large.push(slot) } else { @small.insert(spans, slot) }
}

fn Group.conflicts_with(self, requests: Requests, slot: Owner, near: Offset) -> Bool {
  @large.any(member => requests.conflict(member, slot, near))
    or requests.at(slot).footprint.spans().any(span => @small.has_conflict(span))
}
