// An interval tree, laid out as a B+ tree so that a search reads a few wide nodes.
//
// The leaves hold the ranges, in order of start and then owner. An entry of an inner node sums up
// one child, with its first key and its furthest end, so a search skips the children that end
// before the range that it's given, and stops at the first that starts after it.

import ./spans { Range }

const max_entries = 32
const min_entries = max_entries / 4

// The number by which the tree's user knows whose range it is.
pub type Owner = u32

// `child` means nothing in a leaf.
type Entry { start: Int, end: Int, owner: Owner, child: u32 }
type EntryCount = Int where 0 <= it <= max_entries

type Node {
  size: EntryCount = 0,
  entries: [Entry; max_entries] = [Entry { start: 0, end: 0, owner: 0, child: 0 }; max_entries],
}

pub type IntervalTree {
  nodes: List<Node>,
  vacant: List<u32> = [],
  root: u32 = 0,
  height: Size = 0,  // The number of levels above the leaves.
}

pub fn IntervalTree.new() -> IntervalTree { IntervalTree { nodes: [Node {}] } }

// Calls `test` with the owner of each range that shares a byte with `range`, until it returns true.
pub fn IntervalTree.any_overlap(self, range: Range, test: fn(Owner) -> Bool) -> Bool {
  not range.is_empty() and @search(@root, @height, range, test)
}

// Calls `visit` with the owner of each range that shares a byte with `range`.
pub fn IntervalTree.each_overlap(self, range: Range, visit: fn(Owner)) {
  _ = @any_overlap(range, owner => {
    visit(owner)
    false
  })
}

// allow(deep-input): the tree is balanced, so it has only a few levels.
fn IntervalTree.search(self, at: u32, level: Size, range: Range, test: fn(Owner) -> Bool) -> Bool {
  decreases level

  node = @nodes[at]
  for entry in node.entries[..node.size] {
    if entry.start >= range.end { break }
    if entry.end <= range.start { continue }

    found = if level == 0 {
      test(entry.owner)
    } else {
      @search(entry.child, level - 1, range, test)
    }

    if found { return true }
  }

  false
}

// Adds a range. The owner mustn't have another with the same start.
pub fn IntervalTree.insert(edit self, range: Range, owner: Owner) {
  require not range.is_empty()

  // Full nodes are split on the way down, so a parent always has room for a new child.
  if @nodes[@root].size == max_entries { @add_level() }

  added = Entry { start: range.start, end: range.end, owner, child: 0 }
  var at = @root
  for _ in 0..@height {
    var index = @nodes[at].child_for(added)
    if @nodes[@nodes[at].entries[index].child].size == max_entries {
      @split_child(at, index)
      index = @nodes[at].child_for(added)
    }

    edit summary = @nodes[at].entries[index]
    summary.include(added)
    at = summary.child
  }

  edit leaf = @nodes[at]
  leaf.insert(leaf.count_up_to(added), added)
}

fn IntervalTree.add_level(edit self) {
  old_root = @summary_of(@root)
  @root = @new_node()
  @nodes[@root].insert(0, old_root)
  @height += 1
}

fn IntervalTree.split_child(edit self, parent: u32, index: Int) {
  left = @nodes[parent].entries[index].child
  right = @new_node()
  @nodes.edit_two(left, right, (a, b) => share_out(edit a, edit b, max_entries / 2))
  @nodes[parent].entries[index] = @summary_of(left)
  @nodes[parent].insert(index + 1, @summary_of(right))
}

// Removes a range, which has to be one that was inserted for this owner.
pub fn IntervalTree.remove(edit self, range: Range, owner: Owner) {
  @remove_below(@root, @height, Entry { start: range.start, end: range.end, owner, child: 0 })
  if @height > 0 and @nodes[@root].size == 1 {
    @vacant.push(@root)
    @root = @nodes[@root].entries[0].child
    @height -= 1
  }
}

// allow(deep-input): the tree is balanced, so it has only a few levels.
fn IntervalTree.remove_below(edit self, at: u32, level: Size, removed: Entry) {
  decreases level

  index = @nodes[at].child_for(removed)
  entry = @nodes[at].entries[index]
  if level == 0 {
    if entry != removed { panic("a range that's removed is in the tree") }
    @nodes[at].remove(index)
    return
  }

  @remove_below(entry.child, level - 1, removed)
  if @nodes[entry.child].size < min_entries {
    @rebalance(at, max(index - 1, 0))
  } else if entry.start == removed.start or entry.end == removed.end {
    @nodes[at].entries[index] = @summary_of(entry.child)
  }
}

// Merges the children at `index` and `index + 1`, or evens them out if one node would be full.
fn IntervalTree.rebalance(edit self, parent: u32, index: Int) {
  left = @nodes[parent].entries[index].child
  right = @nodes[parent].entries[index + 1].child
  total = @nodes[left].size + @nodes[right].size
  left_size = if total < max_entries { total } else { total / 2 }
  @nodes.edit_two(left, right, (a, b) => share_out(edit a, edit b, left_size))

  @nodes[parent].entries[index] = @summary_of(left)
  if left_size == total {
    @nodes[parent].remove(index + 1)
    @vacant.push(right)
  } else {
    @nodes[parent].entries[index + 1] = @summary_of(right)
  }
}

fn IntervalTree.new_node(edit self) -> u32 {
  if @vacant.pop() is some(at) {
    @nodes[at].size = 0
    return at
  }

  @nodes.push(Node {})
  u32(@nodes.size - 1)
}

// The entry that stands for a node in its parent.
fn IntervalTree.summary_of(self, child: u32) -> Entry {
  node = @nodes[child]
  var summary = Entry { ..node.entries[0], child }
  for entry in node.entries[..node.size] { summary.end = max(summary.end, entry.end) }
  summary
}

// Moves entries between two neighbors, keeping their order, until the left one has `left_size`.
fn share_out(edit left: Node, edit right: Node, left_size: Int) {
  right_size = left.size + right.size - left_size
  if left_size < left.size {
    moved = left.size - left_size
    right.entries.copy_items(0, moved, right.size)
    right.entries[..moved].copy_from(left.entries[left_size..left.size])
  } else {
    moved = left_size - left.size
    left.entries[left.size..left_size].copy_from(right.entries[..moved])
    right.entries.copy_items(moved, 0, right_size)
  }

  left.size = left_size
  right.size = right_size
}

// The number of entries whose keys aren't after this one's.
fn Node.count_up_to(self, key: Entry) -> Int {
  @entries[..@size].find_where(entry => key.is_before(entry)) else @size
}

// The position of the entry that has this key, or of the child where it belongs.
fn Node.child_for(self, key: Entry) -> Int { max(@count_up_to(key) - 1, 0) }

fn Node.insert(edit self, index: Int, entry: Entry) {
  @entries.copy_items(index, index + 1, @size - index)
  @entries[index] = entry
  @size += 1
}

fn Node.remove(edit self, index: Int) {
  @size -= 1
  @entries.copy_items(index + 1, index, @size - index)
}

fn Entry.is_before(self, other: Entry) -> Bool {
  @start < other.start or (@start == other.start and @owner < other.owner)
}

// Updates a child's summary for a range that's being added below it.
fn Entry.include(edit self, added: Entry) {
  if added.is_before(self) { (@start, @owner) = (added.start, added.owner) }
  @end = max(@end, added.end)
}
