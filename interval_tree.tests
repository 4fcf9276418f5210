import random

fn IntervalTree.owners_in(self, range: Range) -> List<Owner> {
  var owners = List<Owner>()
  _ = @any_overlap(range, (found, owner) => {
    expect @find(found.start, owner) == found
    owners.push(owner)
    false
  })

  owners.sorted()
}

// Checks the sizes and the summaries below a node, adds its ranges to `leaves`, and returns how
// many nodes it saw. Searches would stay right with summaries that were too wide, but they'd get
// slow.
fn IntervalTree.check_below(self, at: Int, level: Size, edit leaves: List<Entry>) -> Int {
  node = @nodes[at]
  entries = List.filled_by(node.size, index => node.entry(index))
  expect at == @root or entries.size >= min_entries
  for index in node.size..max_entries { expect node.entry(index) == blank }
  if level == 0 {
    leaves.extend(entries)
    return 1
  }

  var seen = 1
  for entry in entries {
    first = leaves.size
    seen += @check_below(entry.link, level - 1, edit leaves)
    expect entry.start == leaves[first].start
    expect entry.end == leaves[first..].map(each => each.end).max()
  }

  seen
}

fn IntervalTree.check(self) {
  var leaves = List<Entry>()
  expect @check_below(@root, @height, edit leaves) + @vacant.size == @nodes.size
  expect leaves.size == @size and leaves.is_sorted_by(entry => (entry.start, entry.link))
}

test "ranges that only touch don't overlap, and nor does an empty one" {
  var tree = IntervalTree()
  tree.insert(Range { start: 10, end: 20 }, 7)
  expect tree.owners_in(Range { start: 0, end: 10 }).is_empty()
  expect tree.owners_in(Range { start: 20, end: 30 }).is_empty()
  expect tree.owners_in(Range { start: 15, end: 15 }).is_empty()
  expect tree.owners_in(Range { start: 19, end: 21 }) == [7]
}

test "a search stops when its test is met" {
  var tree = IntervalTree(), calls = 0
  for owner in 0..1000 { tree.insert(Range { start: 0, end: 1 }, owner) }
  expect tree.any_overlap(Range { start: 0, end: 1 }, (_, _) => {
    calls += 1
    calls == 50
  })

  expect calls == 50
}

// Most are short, and a few are long enough to reach over many nodes.
fn random_range(edit rng: random.Rng, starts: Int) -> Range {
  start = rng.below(starts)
  Range { start, end: start + 1 + rng.below(if rng.below(20) == 0 { starts } else { 8 }) }
}

test "it finds what a plain list does, as it grows to three levels and empties" (seed: u32) {
  // With few starts, ranges that tie fill whole nodes.
  starts = [3, 200, 100_000][Int(seed) % 3]
  var rng = random.new(seed), tree = IntervalTree(), plain = List<(Range, Owner)>(), tallest = 0
  var step = 0
  while step < 2400 or not plain.is_empty() {
    is_growing = step < 2400
    if plain.is_empty() or (rng.below(4) == 0) != is_growing {
      added = (random_range(edit rng, starts), Int(u32(step) *% 2_654_435_761))
      tree.insert(added.0, added.1)
      plain.push(added)
    } else {
      (range, owner) = plain.swap_remove(rng.below(plain.size))
      tree.remove(range, owner)
      expect tree.find(range.start, owner) is none
    }

    tallest = max(tallest, tree.height)
    step += 1
    if step % 100 != 0 { continue }

    tree.check()
    asked = random_range(edit rng, starts)
    found = plain.filter(((range, _)) => max(range.start, asked.start) < min(range.end, asked.end))
    expect tree.owners_in(asked) == found.map(((_, owner)) => owner).sorted()
  }

  expect tallest == 2 and tree.height == 0 and tree.nodes[tree.root].size == 0
}

test "it stays balanced when ranges come and go in order, from either end" {
  (adds_upward, removes_upward) = (each(true, false), each(true, false))
  ranges = List.filled_by(3000, start => Range { start, end: start + 2 })
  var tree = IntervalTree()
  for range in if adds_upward { copy ranges } else { ranges.reversed() } { tree.insert(range, 0) }
  expect tree.height == 3
  for index, range in if removes_upward { copy ranges } else { ranges.reversed() } {
    if index % 97 == 0 { tree.check() }
    tree.remove(range, 0)
  }

  expect tree.vacant.size == tree.nodes.size - 1
}
