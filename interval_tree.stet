// An interval tree, laid out as a B+ tree so that a search reads a few wide nodes.
//
// The leaves hold the ranges, in order of start and then owner. An entry of an inner node sums up
// one child, with its first start and its furthest end, so a search enters only the children whose
// summaries overlap the range that it's given.

part interval_tree_spec

import masks
import ./spans { Offset, Range, Span, is_ordered, overlapping }

const max_entries = 16
const min_entries = max_entries / 4

// The number by which the tree's user knows whose range it is.
pub type Owner = Int

// What the tree holds.
pub data Item { start: Offset, end: Offset, owner: Owner }

// These fill a node's unused places. They overlap nothing, so a search can test all places at once.
const blank_start = Int.max_value()
const blank_end = 0

type EntryCount = u8 where it <= max_entries
type Links = owners([Owner; max_entries]) | children([Box<Node>?; max_entries])

// Each field of the entries has its own array, which vector instructions can read.
type Node {
  starts: [Offset; max_entries] = [blank_start; max_entries],
  ends: [Offset; max_entries] = [blank_end; max_entries],
  links: Links,
  size: EntryCount = 0,
}

// An entry that's on its way into a node, or out of one.
type Entry { start: Offset, end: Offset, link: Link }
type Link = owner(Owner) | child(Box<Node>)

// An empty tree has no nodes.
pub type IntervalTree { root: Box<Node>? = none }
  claim if @root is some(root) { root.is_sound() }
  claim every item: Item {
    if @count(item) > 0 { item.start < item.end }
  }

pub fn IntervalTree.new() -> IntervalTree { IntervalTree {} }

// Whether some item shares a byte with `range`, and has an owner that passes the test.
pub fn IntervalTree.any_overlap(self, range: Range, test: pure fn(Owner) -> Bool) -> Bool {
  claim result
    == (not range.is_empty() and any item: Item {
      @count(item) > 0 and item.overlaps(range) and test(item.owner)
    })

  @root is some(root) and not range.is_empty() and root.any_overlap(range, test)
}

// Adds each item that shares a byte with `range` to `found`.
pub fn IntervalTree.find_overlaps(self, range: Range, edit found: List<Item>) {
  claim every item: Item {
    found.has(item)
      == ((old found).has(item)
        or (@count(item) > 0 and item.overlaps(range) and not range.is_empty()))
  }

  if @root is some(root) and not range.is_empty() { root.find_overlaps(range, edit found) }
}

// Adds each item that shares a byte with any of the spans to `found`, once, however many it does.
pub fn IntervalTree.find_overlaps_of_all(self, spans: [Span], edit found: List<Item>) {
  proved require is_ordered(spans)
  claim every item: Item {
    found.has(item) == ((old found).has(item) or (@count(item) > 0 and item.overlaps_any(spans)))
  }

  if @root is some(root) and not spans.is_empty() { root.find_overlaps_of_all(spans, edit found) }
}

// Returns the range from the first byte of any item to the last. It's empty if the tree is.
pub fn IntervalTree.extent(self) -> Range {
  claim every item: Item {
    if @count(item) > 0 { result.start <= item.start and item.end <= result.end }
  }

  root = @root else return Range { start: 0, end: 0 }
  Range { start: root.earliest_start(), end: root.furthest_end() }
}

// Returns the owner's range that starts there, if it has one.
pub fn IntervalTree.find(self, start: Offset, owner: Owner) -> Range? {
  (try @root).find(start, owner)
}

// Adds a range. The owner mustn't have another with the same start.
pub fn IntervalTree.insert(edit self, range: Range, owner: Owner) {
  require not range.is_empty()
  claim every item: Item {
    @count(item) == (old self).count(item) + item.count_in(range, owner)
  }

  var root = @root.take() else new_leaf()
  if root.size == max_entries {
    old_root = replace(edit root, new_inner_node())
    root.insert(0, entry_for(old_root))
  }

  root.insert_below(range, owner)
  @root = root
}

// Removes a range, which has to be one that was inserted for this owner.
pub fn IntervalTree.remove(edit self, range: Range, owner: Owner) {
  claim every item: Item {
    @count(item) == (old self).count(item) - item.count_in(range, owner)
  }

  var root = @root.take() else panic("a range that's removed is in the tree")
  root.remove_below(range, owner)
  if root.size == 1 and edit root.links is :children(children) {
    @root = children[0].take()
  } else if root.size > 0 {
    @root = root
  }
}

// allow(deep-input): the tree is balanced, so it has only a few levels.
simd fn Node.any_overlap(self, range: Range, test: pure fn(Owner) -> Bool) -> Bool {
  proved require @is_sound()
  claim result == any item: Item {
    @count(item) > 0 and item.overlaps(range) and test(item.owner)
  }

  var left = @overlapping(range)
  while left != 0 {
    invariant every k in 0..64 {
      if has_bit(left, k) { @overlaps_at(k, range) }
    }

    invariant every k in 0..max_entries {
      every item: Item {
        if @count_at(k, item) > 0 and item.overlaps(range) and test(item.owner) { has_bit(left, k) }
      }
    }

    index = masks.first_set_bit(left)
    found = match @links {
      :owners(owners) => test(owners[index])
      :children(_) => @child(index).any_overlap(range, test)
    }

    if found {
      prove if @links is :owners(owners) {
        @count(Item { start: @starts[index], end: @ends[index], owner: owners[index] }) > 0
      }

      return true
    }

    left = masks.clear_first_set_bit(left)
  }

  false
}

// allow(deep-input): the tree is balanced, so it has only a few levels.
simd fn Node.find_overlaps(self, range: Range, edit found: List<Item>) {
  proved require @is_sound()
  claim every item: Item {
    found.has(item) == ((old found).has(item) or (@count(item) > 0 and item.overlaps(range)))
  }

  var left = @overlapping(range)
  while left != 0 {
    invariant every k in 0..64 {
      if has_bit(left, k) { @overlaps_at(k, range) }
    }

    invariant every item: Item {
      found.has(item)
        == ((old found).has(item)
          or (item.overlaps(range)
            and any k in 0..max_entries { @count_at(k, item) > 0 and not has_bit(left, k) }))
    }

    index = masks.first_set_bit(left)
    match @links {
      :owners(owners) =>
        found.push(Item { start: @starts[index], end: @ends[index], owner: owners[index] })
      :children(_) => @child(index).find_overlaps(range, edit found)
    }

    left = masks.clear_first_set_bit(left)
  }
}

// allow(deep-input): the tree is balanced, so it has only a few levels.
fn Node.find_overlaps_of_all(self, spans: [Span], edit found: List<Item>) {
  proved require @is_sound() and is_ordered(spans)
  claim every item: Item {
    found.has(item) == ((old found).has(item) or (@count(item) > 0 and item.overlaps_any(spans)))
  }

  if spans is [span] { return @find_overlaps(span.range, edit found) }

  for index in 0..Int(@size) {
    invariant every item: Item {
      found.has(item)
        == ((old found).has(item) or (@count_before(index, item) > 0 and item.overlaps_any(spans)))
    }

    (start, end) = (@starts[index], @ends[index])
    nearby = overlapping(spans, start, end)
    if nearby.is_empty() { continue }

    match @links {
      :owners(owners) => found.push(Item { start, end, owner: owners[index] })
      :children(_) => @child(index).find_overlaps_of_all(nearby, edit found)
    }
  }
}

// Has a bit for each entry that overlaps the range.
inline fn Node.overlapping(self, range: Range) -> u64 {
  claim every k in 0..64 { has_bit(result, k) == @overlaps_at(k, range) }

  u64(masks.bitmask_x16(k => (@starts[k] < range.end) & (@ends[k] > range.start)))
}

// allow(deep-input): the tree is balanced, so it has only a few levels.
fn Node.find(self, start: Offset, owner: Owner) -> Range? {
  index = @position(start, owner)
  :owners(owners) = @links else return @child(index).find(start, owner)
  if @starts[index] == start and owners[index] == owner { @range(index) } else { none }
}

// Room is made in full nodes on the way down, so this one can always take another entry.
// allow(may-not-terminate): making room adds no level, and the tree has only a few.
fn Node.insert_below(edit self, range: Range, owner: Owner) {
  proved require @is_sound()
  claim @is_sound()
  claim every item: Item {
    @count(item) == (old self).count(item) + item.count_in(range, owner)
  }

  Range { start, end } = range
  if @links is :owners(_) {
    return @insert(@count_up_to(start, owner), Entry { start, end, link: :owner(owner) })
  }

  var index = @position(start, owner)
  if @child(index).size == max_entries {
    @make_room(index)
    index = @position(start, owner)
  }

  spec before = self
  @starts[index] = min(@starts[index], start)
  @ends[index] = max(@ends[index], end)
  @child(index).insert_below(range, owner)
  proof one_entry_changed(before, self, index)
}

// A full child shares its entries with a neighbor if both would then have room, and otherwise with
// a new node. Trying the neighbors first keeps the nodes fuller.
fn Node.make_room(edit self, index: Int) {
  proved require @is_sound() and 0 <= index < @size
  claim @is_sound() and @holds_same_as(old self)

  if index > 0 and @child(index - 1).size < max_entries - 1 { return @rebalance(index - 1) }

  if index + 1 == @size or @child(index + 1).size >= max_entries - 1 {
    added = if @child(index).links is :owners(_) { new_leaf() } else { new_inner_node() }
    @insert(index + 1, entry_for(added))
  }

  @rebalance(index)
}

// allow(deep-input): the tree is balanced, so it has only a few levels.
fn Node.remove_below(edit self, range: Range, owner: Owner) {
  proved require @is_sound()
  claim @is_sound()
  claim every item: Item {
    @count(item) == (old self).count(item) - item.count_in(range, owner)
  }

  index = @position(range.start, owner)
  if @links is :owners(owners) {
    if @range(index) != range or owners[index] != owner {
      panic("a range that's removed is in the tree")
    }

    return @remove(index)
  }

  @child(index).remove_below(range, owner)
  proof one_entry_changed(old self, self, index)
  if @child(index).size < min_entries { return @rebalance(max(index - 1, 0)) }

  if @starts[index] == range.start { @starts[index] = @child(index).earliest_start() }
  if @ends[index] == range.end { @ends[index] = @child(index).furthest_end() }
  proof one_entry_changed(old self, self, index)
}

// Merges the children at `index` and `index + 1`, or evens them out if one node would be full.
fn Node.rebalance(edit self, index: Int) {
  proved require @is_sound()
  claim @is_sound() and @holds_same_as(old self)

  var left = @take_child(index), right = @take_child(index + 1)
  share_entries(edit left.value, edit right.value)
  @put_child(index, left)
  if right.size == 0 { @remove(index + 1) } else { @put_child(index + 1, right) }
}

fn share_entries(edit left: Node, edit right: Node) {
  proved require left.is_sound() and right.is_sound()
  claim are_shares(left, right, old left, old right)

  total = left.size + right.size
  left_size = if total < max_entries { total } else { total / 2 }
  while left.size > left_size { right.insert(0, left.take_entry(left.size - 1)) }
  while left.size < left_size { left.insert(left.size, right.take_entry(0)) }
}

// The position of the entry that has this key, or of the child where it belongs.
fn Node.position(self, start: Offset, owner: Owner) -> Int {
  max(@count_up_to(start, owner) - 1, 0)
}

// The number of entries whose keys aren't after this one.
fn Node.count_up_to(self, start: Offset, owner: Owner) -> Int {
  claim 0 <= result <= @size

  starts = @starts[..@size]
  if starts.last() is some(last) and last < start { return @size }

  for index, each in starts {
    if each > start or (each == start and @first_owner(index) > owner) { return index }
  }

  @size
}

// An inner entry has no owner of its own, so a tie goes by that of the first range below it.
// allow(deep-input): the tree is balanced, so it has only a few levels.
fn Node.first_owner(self, index: Int) -> Owner {
  if @links is :owners(owners) { owners[index] } else { @child(index).first_owner(0) }
}

fn new_leaf() -> Box<Node> { Box.of(Node { links: :owners([0; max_entries]) }) }

fn new_inner_node() -> Box<Node> { Box.of(Node { links: :children([none; max_entries]) }) }

fn entry_for(take child: Box<Node>) -> Entry {
  claim if child.is_sound() { result.is_sound() }
  claim every item: Item { result.count(item) == child.count(item) }

  Entry { start: child.earliest_start(), end: child.furthest_end(), link: :child(child) }
}

// This is the first entry's, but reading them all keeps the searches' proofs free of their order.
fn Node.earliest_start(self) -> Offset {
  claim every start in @starts { result <= start }
  claim if @is_sound() {
    every item: Item {
      if @count(item) > 0 { result <= item.start }
    }
  }

  var earliest: Offset = blank_start
  for start in @starts { earliest = min(earliest, start) }
  earliest
}

fn Node.furthest_end(self) -> Offset {
  claim every end in @ends { end <= result }
  claim if @is_sound() {
    every item: Item {
      if @count(item) > 0 { item.end <= result }
    }
  }

  var furthest: Offset = blank_end
  for end in @ends { furthest = max(furthest, end) }
  furthest
}

fn Node.range(self, index: Int) -> Range { Range { start: @starts[index], end: @ends[index] } }

inline fn Node.child(self, index: Int) -> edit Node {
  (@children()[index] else panic("an inner entry has a child")).value
}

fn Node.take_child(edit self, index: Int) -> Box<Node> {
  proved require @is_sound()
  claim @is_sound() and result.is_sound() and 0 <= index < @size and @has_no_child_at(index)
  claim @differs_only_at(old self, index)
  claim every item: Item { result.count(item) == (old self).count_at(index, item) }
  claim every item: Item { @count(item) == (old self).count(item) - result.count(item) }

  child = @children()[index].take() else panic("an inner entry has a child")
  proof one_entry_changed(old self, self, index)
  child
}

fn Node.put_child(edit self, index: Int, take child: Box<Node>) {
  proved require @is_sound() and child.is_sound() and index < @size and @has_no_child_at(index)
  claim @is_sound() and @differs_only_at(old self, index)
  claim every item: Item { @count(item) == (old self).count(item) + child.count(item) }

  @set(index, entry_for(child))
  proof one_entry_changed(old self, self, index)
}

inline fn Node.children(self) -> edit [Box<Node>?] {
  if edit @links is :children(children) { children } else { panic("a leaf has no children") }
}

fn Node.owners(self) -> edit [Owner] {
  if edit @links is :owners(owners) { owners } else { panic("an inner node has no owners") }
}

fn Node.insert(edit self, index: Int, take entry: Entry) {
  proved require @is_sound() and entry.is_sound() and 0 <= index <= @size
  claim @is_sound() and @size == old @size + 1
  claim every item: Item { @count(item) == (old self).count(item) + entry.count(item) }

  for moved in reverse index..@size {
    invariant every k in 0..max_entries {
      if k < moved or k > @size { is_same_entry(self, k, old self, k) }
    }

    // Those that have moved are one place further on.
    invariant every k in moved + 1..@size + 1 { is_same_entry(self, k, old self, k - 1) }

    @move(moved, moved + 1)
  }

  @set(index, entry)
  @size += 1
  proof one_entry_added(old self, self, index)
}

fn Node.take_entry(edit self, index: Int) -> Entry {
  proved require @is_sound() and 0 <= index < max(@size, 1)
  claim @is_sound() and result.is_sound() and @size == old @size - 1
  claim every item: Item { @count(item) == (old self).count(item) - result.count(item) }

  link: Link = if @links is :owners(owners) {
    :owner(owners[index])
  } else {
    :child(@take_child(index))
  }

  entry = Entry { start: @starts[index], end: @ends[index], link }
  @remove(index)
  entry
}

fn Node.remove(edit self, index: Int) {
  proved require @is_sound() and 0 <= index < max(@size, 1) and @has_no_child_at(index)
  claim @is_sound() and @size == old @size - 1
  claim every item: Item {
    @count(item) == (old self).count(item) - (old self).count_at(index, item)
  }

  for moved in index + 1..@size {
    invariant every k in 0..max_entries {
      if k < index or k >= moved { is_same_entry(self, k, old self, k) }
    }

    // Those that have moved are one place further back.
    invariant every k in index..moved - 1 { is_same_entry(self, k, old self, k + 1) }

    @move(moved, moved - 1)
  }

  @size -= 1
  (@starts[@size], @ends[@size]) = (blank_start, blank_end)
  proof one_entry_added(self, old self, index)
}

fn Node.set(edit self, index: Int, take entry: Entry) {
  claim @differs_only_at(old self, index) and @is_sound_at(index) == entry.is_sound()
  claim every item: Item { @count_at(index, item) == entry.count(item) }

  (@starts[index], @ends[index]) = (entry.start, entry.end)
  match take entry.link {
    :owner(owner) => @owners()[index] = owner
    :child(child) => @children()[index] = child
  }
}

inline fn Node.move(edit self, from: Int, to: Int) {
  proved require from != to
  claim is_same_entry(self, to, old self, from) and @has_no_child_at(from)
  claim every k in 0..max_entries { k == from or k == to or is_same_entry(self, k, old self, k) }

  (@starts[to], @ends[to]) = (@starts[from], @ends[from])
  match edit @links {
    :owners(owners) => owners[to] = owners[from]
    :children(children) => children[to] = children[from].take()
  }
}
