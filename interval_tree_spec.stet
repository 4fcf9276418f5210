// What a tree holds, and what has to be true of its nodes for a search to find all of it.

part of interval_tree

// Whether no owner is listed twice.
pub spec fn is_distinct(owners: [Owner]) -> Bool {
  every j in 0..owners.size {
    every i in 0..j { owners[i] != owners[j] }
  }
}

// The range mustn't be empty.
pub spec fn Item.overlaps(self, range: Range) -> Bool { @start < range.end and range.start < @end }

pub spec fn Item.overlaps_any(self, spans: [Span]) -> Bool {
  any span in spans { @overlaps(span.range) }
}

// How many times the tree holds the item.
pub spec fn IntervalTree.count(self, item: Item) -> Int {
  if @root is some(root) { root.count(item) } else { 0 }
}

spec fn Node.count(self, item: Item) -> Int { @count_before(@size, item) }

spec fn Node.count_before(self, index: Int, item: Item) -> Int {
  claim result >= 0
  claim (result > 0) == any k in 0..index { @count_at(k, item) > 0 }

  if index <= 0 { 0 } else { @count_before(index - 1, item) + @count_at(index - 1, item) }
}

spec fn Node.count_at(self, index: Int, item: Item) -> Int {
  claim result >= 0

  if not (0 <= index < max_entries) { return 0 }
  match @links {
    :owners(owners) =>
      Int(item == Item { start: @starts[index], end: @ends[index], owner: owners[index] })
    :children(children) => if children[index] is some(child) { child.count(item) } else { 0 }
  }
}

spec fn Node.overlaps_at(self, index: Int, range: Range) -> Bool {
  0 <= index < max_entries and @starts[index] < range.end and range.start < @ends[index]
}

// Whether each summary covers every item below it, and each unused place is blank, at every level.
spec fn Node.is_sound(self) -> Bool {
  every index in 0..max_entries {
    @is_sound_at(index) and (index < @size or @is_blank_at(index))
  }
}

spec fn Node.is_sound_at(self, index: Int) -> Bool {
  if 0 <= index < max_entries and @links is :children(children) and children[index] is some(child) {
    child.is_sound() and child.is_between(@starts[index], @ends[index])
  }
}

spec fn Node.is_blank_at(self, index: Int) -> Bool {
  @starts.get(index) == blank_start and @ends.get(index) == blank_end and @has_no_child_at(index)
}

spec fn Node.has_no_child_at(self, index: Int) -> Bool {
  if 0 <= index < max_entries and @links is :children(children) { children[index] is none }
}

spec fn Node.is_between(self, start: Int, end: Int) -> Bool {
  every item: Item {
    if @count(item) > 0 { start <= item.start and item.end <= end }
  }
}

// This is 1 for the item that has this range and owner, and 0 for any other.
pub spec fn Item.count_in(self, range: Range, owner: Owner) -> Int {
  Int(@start == range.start and @end == range.end and @owner == owner)
}

spec fn Entry.count(self, item: Item) -> Int {
  match @link {
    :owner(owner) => Int(item == Item { start: @start, end: @end, owner })
    :child(child) => child.count(item)
  }
}

spec fn Entry.is_sound(self) -> Bool {
  if @link is :child(child) { child.is_sound() and child.is_between(@start, @end) }
}

spec fn Node.holds_same_as(self, other: Node) -> Bool {
  every item: Item { @count(item) == other.count(item) }
}

// Whether the first two nodes are sound, and between them hold what the other two do.
spec fn are_shares(left: Node, right: Node, one: Node, other: Node) -> Bool {
  left.is_sound() and right.is_sound() and every item: Item {
    left.count(item) + right.count(item) == one.count(item) + other.count(item)
  }
}

spec fn is_same_entry(one: Node, i: Int, other: Node, j: Int) -> Bool {
  0 <= i < max_entries
    and 0 <= j < max_entries
    and one.starts[i] == other.starts[j]
    and one.ends[i] == other.ends[j]
    and match one.links {
      :owners(owners) => other.links is :owners(theirs) and owners[i] == theirs[j]
      :children(children) => other.links is :children(theirs) and identical(children[i], theirs[j])
    }
}

spec fn Node.differs_only_at(self, other: Node, index: Int) -> Bool {
  @size == other.size
    and every k in 0..max_entries { k == index or is_same_entry(self, k, other, k) }
}

// The entries from `first` up to `past` in one node are `shift` places further on in the other.
proof fn same_runs_agree(one: Node, other: Node, first: Int, past: Int, shift: Int, item: Item) {
  require first <= past, every k in first..past { is_same_entry(one, k, other, k + shift) }
  decreases past - first
  claim one.count_before(past, item) - one.count_before(first, item)
    == other.count_before(past + shift, item) - other.count_before(first + shift, item)

  if first < past { same_runs_agree(one, other, first, past - 1, shift, item) }
}

// A node's items change only by those of the entry that changed.
proof fn one_entry_changed(before: Node, after: Node, index: Int) {
  require 0 <= index < before.size, after.differs_only_at(before, index), before.is_sound()
  claim if after.is_sound_at(index) { after.is_sound() }
  claim every item: Item {
    after.count(item) - after.count_at(index, item)
      == before.count(item) - before.count_at(index, item)
  } by {
    same_runs_agree(after, before, 0, index, 0, item)
    same_runs_agree(after, before, index + 1, before.size, 0, item)
  }
}

// The large node is the small one with an entry put in at `index`, so it has that entry's items
// too.
proof fn one_entry_added(small: Node, large: Node, index: Int) {
  require 0 <= index <= small.size, large.size == small.size + 1
  require every k in 0..index { is_same_entry(small, k, large, k) }
  require every k in index..small.size { is_same_entry(small, k, large, k + 1) }
  require every k in large.size..max_entries { is_same_entry(small, k, large, k) }
  require small.is_blank_at(small.size)
  claim if large.is_sound() { small.is_sound() }
  claim if small.is_sound() and large.is_sound_at(index) { large.is_sound() }
  claim every item: Item {
    large.count(item) == small.count(item) + large.count_at(index, item)
  } by {
    same_runs_agree(small, large, 0, index, 0, item)
    same_runs_agree(small, large, index, small.size, 1, item)
  }
}
