import random
import ./footprint { Footprint }
import ./spans { Mode }

fn IntervalTree.owners_in(self, range: Range) -> List<Owner> {
  var found = List<Item>()
  @find_overlaps(range, edit found)
  for item in found {
    expect @find(item.start, item.owner) == Range { start: item.start, end: item.end }
  }

  owners = found.map(item => item.owner)
  expect @any_overlap(range, owner => owner % 3 == 1) == owners.any(owner => owner % 3 == 1)
  owners.sorted()
}

// Checks the sizes and the summaries below a node, adds its ranges to `leaves`, and returns its
// height. Searches would stay right with summaries that were too wide, but they'd get slow.
fn Node.check(self, edit leaves: List<(Range, Owner)>) -> Int {
  for index in @size..max_entries {
    expect (@starts[index], @ends[index]) == (blank_start, blank_end)
  }

  if @links is :owners(owners) {
    for index in 0..@size { leaves.push((@range(index), owners[index])) }
    return 0
  }

  expect @children()[@size..].all(child => child is none)
  var heights = Set<Int>()
  for index in 0..@size {
    first = leaves.size
    heights.add(@child(index).check(edit leaves))
    expect @child(index).size >= min_entries
    expect @starts[index] == leaves[first].0.start
    expect @ends[index] == leaves[first..].map(((range, _)) => range.end).max()
  }

  expect heights.size == 1
  heights.keys()[0] + 1
}

// Returns the number of levels above the leaves.
fn IntervalTree.check(self) -> Int {
  var leaves = List<(Range, Owner)>()
  height = (@root else return 0).check(edit leaves)
  expect leaves.is_sorted_by(((range, owner)) => (range.start, owner))
  height
}

test "ranges that only touch don't overlap, and nor does an empty one" {
  var tree = IntervalTree()
  tree.insert(Range { start: 10, end: 20 }, 7)
  expect tree.owners_in(Range { start: 0, end: 10 }).is_empty()
  expect tree.owners_in(Range { start: 20, end: 30 }).is_empty()
  expect tree.owners_in(Range { start: 15, end: 15 }).is_empty()
  expect tree.owners_in(Range { start: 19, end: 21 }) == [7]
}

test "a search stops when its test is met" {
  var tree = IntervalTree()
  for owner in 0..1000 { tree.insert(Range { start: 0, end: 1 }, owner) }
  expect tree.any_overlap(Range { start: 0, end: 1 }, owner => {
    if owner >= 50 { panic("the search went on") }
    owner == 49
  })
}

// Most are short, and a few are long enough to reach over many nodes.
fn random_range(edit rng: random.Rng, starts: Int) -> Range {
  start = rng.below(starts)
  Range { start, end: start + 1 + rng.below(if rng.below(20) == 0 { starts } else { 8 }) }
}

test "it finds what a plain list does, as it grows to three levels and empties" (seed: u32) {
  // With few starts, ranges that tie fill whole nodes.
  starts = [3, 200, 100_000][Int(seed) % 3]
  var rng = random.new(seed), tree = IntervalTree(), plain = List<(Range, Owner)>(), tallest = 0
  var step = 0
  while step < 2400 or not plain.is_empty() {
    is_growing = step < 2400
    if plain.is_empty() or (rng.below(4) == 0) != is_growing {
      added = (random_range(edit rng, starts), Int(u32(step) *% 2_654_435_761))
      tree.insert(added.0, added.1)
      plain.push(added)
    } else {
      (range, owner) = plain.swap_remove(rng.below(plain.size))
      tree.remove(range, owner)
      expect tree.find(range.start, owner) is none
    }

    step += 1
    if step % 100 != 0 { continue }

    tallest = max(tallest, tree.check())
    asked = random_range(edit rng, starts)
    found = plain.filter(((range, _)) => max(range.start, asked.start) < min(range.end, asked.end))
    expect tree.owners_in(asked) == found.map(((_, owner)) => owner).sorted()

    several = Footprint(List.filled_by(rng.below(12), _ => Span {
      range: random_range(edit rng, starts),
      mode: Mode.all[rng.below(2)],
    }))

    var items = List<Item>()
    tree.find_overlaps_of_all(several.spans(), edit items)
    met = plain.filter(((range, _)) => several.spans()
      .any(span => span.conflicts_with(Span { range, mode: :exclusive })))
    expect items.map(item => item.owner).sorted() == met.map(((_, owner)) => owner).sorted()
  }

  expect tallest == 2 and tree.root is none
}

test "it stays balanced when ranges come and go in order, from either end" {
  (adds_upward, removes_upward) = (each(true, false), each(true, false))
  ranges = List.filled_by(3000, start => Range { start, end: start + 2 })
  var tree = IntervalTree()
  for range in if adds_upward { copy ranges } else { ranges.reversed() } { tree.insert(range, 0) }
  expect tree.check() == 2
  for index, range in if removes_upward { copy ranges } else { ranges.reversed() } {
    if index % 97 == 0 { _ = tree.check() }
    tree.remove(range, 0)
  }

  expect tree.root is none
}
