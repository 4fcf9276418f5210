// An interval tree, laid out as a B+ tree so that a search reads a few wide nodes.
//
// The leaves hold the ranges, in order of start and then owner. An entry of an inner node sums up
// one child, with its first start and its furthest end, so a search enters only the children whose
// summaries overlap the range that it's given.

import masks
import ./spans { Offset, Range }

// A search tests this many places. Using one fewer leaves room for `size` in a node of six cache
// lines.
const lanes = 16
const max_entries = lanes - 1
const min_entries = max_entries / 4

// The number by which the tree's user knows whose range it is.
pub type Owner = Int

// `link` is the range's owner in a leaf, and the child's position in an inner node.
type Entry { start: Offset, end: Offset, link: Int }
type EntryCount = Int where 0 <= it <= max_entries

// This fills a node's unused places. It overlaps nothing, so a search can test all of them at once.
const blank = Entry { start: Int.max_value(), end: 0, link: 0 }

// Each field of the entries has its own array, which vector instructions can read.
type Node {
  starts: [Offset; lanes] = [blank.start; lanes],
  ends: [Offset; lanes] = [blank.end; lanes],
  links: [Int; max_entries] = [blank.link; max_entries],
  size: EntryCount = 0,
}

// It has no nodes until a range is inserted.
pub type IntervalTree {
  size: Size = 0,
  root: Int = 0,
  height: Size = 0,  // The number of levels above the leaves.
  nodes: List<Node> = [],
  vacant: List<Int> = [],
}

pub fn IntervalTree.new() -> IntervalTree { IntervalTree {} }

// Calls `test` with each range that shares a byte with `range`, until it returns true.
pub fn IntervalTree.any_overlap(self, range: Range, test: fn(Range, Owner) -> Bool) -> Bool {
  @size > 0 and not range.is_empty() and @search(@root, @height, range, test)
}

// allow(deep-input): the tree is balanced, so it has only a few levels.
simd fn IntervalTree.search(
  self,
  at: Int,
  level: Size,
  range: Range,
  test: fn(Range, Owner) -> Bool,
) -> Bool {
  decreases level

  node = @nodes[at]
  var overlaps =
    u64(masks.bitmask_x16(k => (node.starts[k] < range.end) & (node.ends[k] > range.start)))
  while overlaps != 0 {
    Entry { start, end, link } = node.entry(masks.first_set_bit(overlaps))
    found = if level == 0 {
      test(Range { start, end }, link)
    } else {
      @search(link, level - 1, range, test)
    }

    if found { return true }
    overlaps = masks.clear_first_set_bit(overlaps)
  }

  false
}

// Returns the owner's range that starts there, if it has one.
pub fn IntervalTree.find(self, start: Offset, owner: Owner) -> Range? {
  if @size == 0 { return none }

  var at = @root
  for level in reverse 1..=@height { at = @nodes[at].links[@position(at, level, start, owner)] }
  entry = @nodes[at].entry(@position(at, 0, start, owner))
  if entry.start == start and entry.link == owner { Range { start, end: entry.end } } else { none }
}

// Adds a range. The owner mustn't have another with the same start.
pub fn IntervalTree.insert(edit self, range: Range, owner: Owner) {
  require not range.is_empty()

  if @nodes.is_empty() { @root = @new_node() }
  if @nodes[@root].size == max_entries { @add_level() }

  // Room is made in full nodes on the way down, so a parent can always take a new child.
  Range { start, end } = range
  var at = @root
  for level in reverse 1..=@height {
    var index = @position(at, level, start, owner)
    if @child_size(at, index) == max_entries {
      @make_room(at, index)
      index = @position(at, level, start, owner)
    }

    edit node = @nodes[at]
    node.starts[index] = min(node.starts[index], start)
    node.ends[index] = max(node.ends[index], end)
    at = node.links[index]
  }

  @nodes[at].insert(@count_up_to(at, 0, start, owner), Entry { start, end, link: owner })
  @size += 1
}

fn IntervalTree.add_level(edit self) {
  old_root = @summary_of(@root)
  @root = @new_node()
  @nodes[@root].insert(0, old_root)
  @height += 1
}

// A full child shares its entries with a neighbor if both would then have room, and otherwise with
// a new node. Trying the neighbors first keeps the nodes fuller.
fn IntervalTree.make_room(edit self, parent: Int, index: Int) {
  if index > 0 and @child_size(parent, index - 1) < max_entries - 1 {
    return @rebalance(parent, index - 1)
  }

  if index + 1 == @nodes[parent].size or @child_size(parent, index + 1) >= max_entries - 1 {
    link = @new_node()
    @nodes[parent].insert(index + 1, Entry { ..blank, link })
  }

  @rebalance(parent, index)
}

// Removes a range, which has to be one that was inserted for this owner.
pub fn IntervalTree.remove(edit self, range: Range, owner: Owner) {
  @remove_below(@root, @height, Entry { start: range.start, end: range.end, link: owner })
  @size -= 1
  if @height > 0 and @nodes[@root].size == 1 {
    @vacant.push(@root)
    @root = @nodes[@root].links[0]
    @height -= 1
  }
}

// allow(deep-input): the tree is balanced, so it has only a few levels.
fn IntervalTree.remove_below(edit self, at: Int, level: Size, removed: Entry) {
  decreases level

  index = @position(at, level, removed.start, removed.link)
  entry = @nodes[at].entry(index)
  if level == 0 {
    if entry != removed { panic("a range that's removed is in the tree") }
    @nodes[at].remove(index)
    return
  }

  @remove_below(entry.link, level - 1, removed)
  if @nodes[entry.link].size < min_entries {
    @rebalance(at, max(index - 1, 0))
  } else if entry.end == removed.end {
    @nodes[at].set(index, @summary_of(entry.link))
  } else if entry.start == removed.start {
    @nodes[at].starts[index] = @nodes[entry.link].starts[0]
  }
}

// Merges the children at `index` and `index + 1`, or evens them out if one node would be full.
fn IntervalTree.rebalance(edit self, parent: Int, index: Int) {
  left = @nodes[parent].links[index]
  right = @nodes[parent].links[index + 1]
  total = @nodes[left].size + @nodes[right].size
  left_size = if total < max_entries { total } else { total / 2 }
  @nodes.edit_two(left, right, (a, b) => share_out(edit a, edit b, left_size))

  @nodes[parent].set(index, @summary_of(left))
  if left_size == total {
    @nodes[parent].remove(index + 1)
    @vacant.push(right)
  } else {
    @nodes[parent].set(index + 1, @summary_of(right))
  }
}

fn IntervalTree.new_node(edit self) -> Int {
  if @vacant.pop() is some(at) {
    @nodes[at] = Node {}
    return at
  }

  @nodes.push(Node {})
  @nodes.size - 1
}

fn IntervalTree.child_size(self, parent: Int, index: Int) -> Int {
  @nodes[@nodes[parent].links[index]].size
}

// The entry that stands for a node in its parent.
fn IntervalTree.summary_of(self, child: Int) -> Entry {
  node = @nodes[child]
  var end: Offset = 0
  for each in node.ends { end = max(end, each) }
  Entry { start: node.starts[0], end, link: child }
}

// The position of the entry that has this key, or of the child where it belongs.
fn IntervalTree.position(self, at: Int, level: Size, start: Offset, owner: Owner) -> Int {
  max(@count_up_to(at, level, start, owner) - 1, 0)
}

// The number of a node's entries whose keys aren't after this one.
fn IntervalTree.count_up_to(self, at: Int, level: Size, start: Offset, owner: Owner) -> Int {
  node = @nodes[at]
  starts = node.starts[..node.size]
  if starts.last() is some(last) and last < start { return node.size }

  for index, each in starts {
    if each > start or (each == start and @first_owner(node.links[index], level) > owner) {
      return index
    }
  }

  node.size
}

// An inner entry has no owner of its own, so a tie goes by that of the first range below it.
fn IntervalTree.first_owner(self, link: Int, level: Size) -> Owner {
  var first = link
  for _ in 0..level { first = @nodes[first].links[0] }
  first
}

// Moves entries between two neighbors, keeping their order, until the left one has `left_size`.
fn share_out(edit left: Node, edit right: Node, left_size: Int) {
  before = [replace(edit left, Node {}), replace(edit right, Node {})]
  for node in before {
    for index in 0..node.size {
      edit side = if left.size < left_size { left } else { right }
      side.insert(side.size, node.entry(index))
    }
  }
}

fn Node.entry(self, index: Int) -> Entry {
  Entry { start: @starts[index], end: @ends[index], link: @links[index] }
}

fn Node.set(edit self, index: Int, entry: Entry) {
  (@starts[index], @ends[index], @links[index]) = (entry.start, entry.end, entry.link)
}

fn Node.insert(edit self, index: Int, entry: Entry) {
  for moved in reverse index..@size { @set(moved + 1, @entry(moved)) }
  @set(index, entry)
  @size += 1
}

fn Node.remove(edit self, index: Int) {
  for moved in index + 1..@size { @set(moved - 1, @entry(moved)) }
  @size -= 1
  @set(@size, blank)
}
