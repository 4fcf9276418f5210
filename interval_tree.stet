// An interval tree, laid out as a B+ tree so that a search reads a few wide nodes.
//
// The leaves hold the ranges, in order of start and then owner. An entry of an inner node sums up
// one child, with its first start and its furthest end, so a search enters only the children whose
// summaries overlap the range that it's given.

import masks
import ./spans { Offset, Range }

const max_entries = 16
const min_entries = max_entries / 4

// The number by which the tree's user knows whose range it is.
pub type Owner = Int

// What the tree holds.
pub data Item { start: Offset, end: Offset, owner: Owner }

// These fill a node's unused places. They overlap nothing, so a search can test all places at once.
const blank_start = Int.max_value()
const blank_end = 0

type EntryCount = u8 where it <= max_entries
type Links = owners([Owner; max_entries]) | children([Box<Node>?; max_entries])

// Each field of the entries has its own array, which vector instructions can read.
type Node {
  starts: [Offset; max_entries] = [blank_start; max_entries],
  ends: [Offset; max_entries] = [blank_end; max_entries],
  links: Links,
  size: EntryCount = 0,
}

// An entry that's on its way into a node, or out of one.
type Entry { start: Offset, end: Offset, link: Link }
type Link = owner(Owner) | child(Box<Node>)

// An empty tree has no nodes.
pub type IntervalTree { root: Box<Node>? = none }

pub fn IntervalTree.new() -> IntervalTree { IntervalTree {} }

// Whether some item shares a byte with `range`, and has an owner that passes the test.
pub fn IntervalTree.any_overlap(self, range: Range, test: pure fn(Owner) -> Bool) -> Bool {
  @root is some(root) and not range.is_empty() and root.any_overlap(range, test)
}

// Adds each item that shares a byte with `range` to `found`.
pub fn IntervalTree.find_overlaps(self, range: Range, edit found: List<Item>) {
  if @root is some(root) and not range.is_empty() { root.find_overlaps(range, edit found) }
}

// Returns the owner's range that starts there, if it has one.
pub fn IntervalTree.find(self, start: Offset, owner: Owner) -> Range? {
  (try @root).find(start, owner)
}

// Adds a range. The owner mustn't have another with the same start.
pub fn IntervalTree.insert(edit self, range: Range, owner: Owner) {
  require not range.is_empty()

  var root = @root.take() else new_leaf()
  if root.size == max_entries {
    old_root = replace(edit root, new_inner_node())
    root.insert(0, entry_for(old_root))
  }

  root.insert_below(range, owner)
  @root = root
}

// Removes a range, which has to be one that was inserted for this owner.
pub fn IntervalTree.remove(edit self, range: Range, owner: Owner) {
  var root = @root.take() else panic("a range that's removed is in the tree")
  root.remove_below(range, owner)
  if root.size == 1 and edit root.links is :children(children) {
    @root = children[0].take()
  } else if root.size > 0 {
    @root = root
  }
}

// allow(deep-input): the tree is balanced, so it has only a few levels.
simd fn Node.any_overlap(self, range: Range, test: pure fn(Owner) -> Bool) -> Bool {
  var left = @overlapping(range)
  while left != 0 {
    index = masks.first_set_bit(left)
    found = match @links {
      :owners(owners) => test(owners[index])
      :children(_) => @child(index).any_overlap(range, test)
    }

    if found { return true }
    left = masks.clear_first_set_bit(left)
  }

  false
}

// allow(deep-input): the tree is balanced, so it has only a few levels.
simd fn Node.find_overlaps(self, range: Range, edit found: List<Item>) {
  var left = @overlapping(range)
  while left != 0 {
    index = masks.first_set_bit(left)
    match @links {
      :owners(owners) =>
        found.push(Item { start: @starts[index], end: @ends[index], owner: owners[index] })
      :children(_) => @child(index).find_overlaps(range, edit found)
    }

    left = masks.clear_first_set_bit(left)
  }
}

// Has a bit for each entry that overlaps the range.
inline fn Node.overlapping(self, range: Range) -> u64 {
  u64(masks.bitmask_x16(k => (@starts[k] < range.end) & (@ends[k] > range.start)))
}

// allow(deep-input): the tree is balanced, so it has only a few levels.
fn Node.find(self, start: Offset, owner: Owner) -> Range? {
  index = @position(start, owner)
  :owners(owners) = @links else return @child(index).find(start, owner)
  if @starts[index] == start and owners[index] == owner { @range(index) } else { none }
}

// Room is made in full nodes on the way down, so this one can always take another entry.
// allow(may-not-terminate): making room adds no level, and the tree has only a few.
fn Node.insert_below(edit self, range: Range, owner: Owner) {
  Range { start, end } = range
  if @links is :owners(_) {
    return @insert(@count_up_to(start, owner), Entry { start, end, link: :owner(owner) })
  }

  var index = @position(start, owner)
  if @child(index).size == max_entries {
    @make_room(index)
    index = @position(start, owner)
  }

  @starts[index] = min(@starts[index], start)
  @ends[index] = max(@ends[index], end)
  @child(index).insert_below(range, owner)
}

// A full child shares its entries with a neighbor if both would then have room, and otherwise with
// a new node. Trying the neighbors first keeps the nodes fuller.
fn Node.make_room(edit self, index: Int) {
  if index > 0 and @child(index - 1).size < max_entries - 1 { return @rebalance(index - 1) }

  if index + 1 == @size or @child(index + 1).size >= max_entries - 1 {
    added = if @child(index).links is :owners(_) { new_leaf() } else { new_inner_node() }
    @insert(index + 1, entry_for(added))
  }

  @rebalance(index)
}

// allow(deep-input): the tree is balanced, so it has only a few levels.
fn Node.remove_below(edit self, range: Range, owner: Owner) {
  index = @position(range.start, owner)
  if @links is :owners(owners) {
    if @range(index) != range or owners[index] != owner {
      panic("a range that's removed is in the tree")
    }

    return @remove(index)
  }

  @child(index).remove_below(range, owner)
  if @child(index).size < min_entries { return @rebalance(max(index - 1, 0)) }

  if @starts[index] == range.start { @starts[index] = @child(index).earliest_start() }
  if @ends[index] == range.end { @ends[index] = @child(index).furthest_end() }
}

// Merges the children at `index` and `index + 1`, or evens them out if one node would be full.
fn Node.rebalance(edit self, index: Int) {
  var left = @take_child(index), right = @take_child(index + 1)
  total = left.size + right.size
  left_size = if total < max_entries { total } else { total / 2 }
  while left.size > left_size { right.insert(0, left.take_entry(left.size - 1)) }
  while left.size < left_size { left.insert(left.size, right.take_entry(0)) }

  @set(index, entry_for(left))
  if right.size == 0 { @remove(index + 1) } else { @set(index + 1, entry_for(right)) }
}

// The position of the entry that has this key, or of the child where it belongs.
fn Node.position(self, start: Offset, owner: Owner) -> Int {
  max(@count_up_to(start, owner) - 1, 0)
}

// The number of entries whose keys aren't after this one.
fn Node.count_up_to(self, start: Offset, owner: Owner) -> Int {
  starts = @starts[..@size]
  if starts.last() is some(last) and last < start { return @size }

  for index, each in starts {
    if each > start or (each == start and @first_owner(index) > owner) { return index }
  }

  @size
}

// An inner entry has no owner of its own, so a tie goes by that of the first range below it.
// allow(deep-input): the tree is balanced, so it has only a few levels.
fn Node.first_owner(self, index: Int) -> Owner {
  if @links is :owners(owners) { owners[index] } else { @child(index).first_owner(0) }
}

fn new_leaf() -> Box<Node> { Box.of(Node { links: :owners([0; max_entries]) }) }

fn new_inner_node() -> Box<Node> { Box.of(Node { links: :children([none; max_entries]) }) }

fn entry_for(take child: Box<Node>) -> Entry {
  Entry { start: child.earliest_start(), end: child.furthest_end(), link: :child(child) }
}

// This is the first entry's, but reading them all keeps the searches' proofs free of their order.
fn Node.earliest_start(self) -> Offset {
  var earliest: Offset = blank_start
  for start in @starts { earliest = min(earliest, start) }
  earliest
}

fn Node.furthest_end(self) -> Offset {
  var furthest: Offset = blank_end
  for end in @ends { furthest = max(furthest, end) }
  furthest
}

fn Node.range(self, index: Int) -> Range { Range { start: @starts[index], end: @ends[index] } }

inline fn Node.child(self, index: Int) -> edit Node {
  (@children()[index] else panic("an inner entry has a child")).value
}

fn Node.take_child(edit self, index: Int) -> Box<Node> {
  @children()[index].take() else panic("an inner entry has a child")
}

inline fn Node.children(self) -> edit [Box<Node>?] {
  if edit @links is :children(children) { children } else { panic("a leaf has no children") }
}

fn Node.owners(self) -> edit [Owner] {
  if edit @links is :owners(owners) { owners } else { panic("an inner node has no owners") }
}

fn Node.insert(edit self, index: Int, take entry: Entry) {
  for moved in reverse index..@size { @move(moved, moved + 1) }
  @set(index, entry)
  @size += 1
}

fn Node.take_entry(edit self, index: Int) -> Entry {
  link: Link = if @links is :owners(owners) {
    :owner(owners[index])
  } else {
    :child(@take_child(index))
  }

  entry = Entry { start: @starts[index], end: @ends[index], link }
  @remove(index)
  entry
}

fn Node.remove(edit self, index: Int) {
  for moved in index + 1..@size { @move(moved, moved - 1) }
  @size -= 1
  (@starts[@size], @ends[@size]) = (blank_start, blank_end)
}

fn Node.set(edit self, index: Int, take entry: Entry) {
  (@starts[index], @ends[index]) = (entry.start, entry.end)
  match take entry.link {
    :owner(owner) => @owners()[index] = owner
    :child(child) => @children()[index] = child
  }
}

inline fn Node.move(edit self, from: Int, to: Int) {
  (@starts[to], @ends[to]) = (@starts[from], @ends[from])
  match edit @links {
    :owners(owners) => owners[to] = owners[from]
    :children(children) => children[to] = children[from].take()
  }
}
