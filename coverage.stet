// A set of bytes that only grows. Unlike a footprint, it's quick to add to in any order.

import ./interval_tree { IntervalTree, Item }
import ./spans { Mode, Range, Span, has_at_least, is_in }

// In each tree, no two ranges overlap or touch.
internal type Coverage { in_either_mode: IntervalTree, exclusive: IntervalTree }

pub fn Coverage.new() -> Coverage {
  claim every byte: Int, mode: Mode { not result.has(byte, mode) }

  Coverage { in_either_mode: IntervalTree(), exclusive: IntervalTree() }
}

// Whether it has all of the span's bytes, and has them exclusively if the span does.
fn Coverage.covers(self, span: Span) -> Bool {
  claim every byte: Int {
    if result and is_in(span.range, byte) { @has(byte, span.mode) }
  }

  has_range(if span.mode is :shared { @in_either_mode } else { @exclusive }, span.range)
}

// Leaves out the spans that it covers.
pub fn Coverage.uncovered(self, spans: [Span]) -> List<Span> {
  claim every byte: Int, mode: Mode {
    if has_at_least(result, byte, mode) {
      has_at_least(spans, byte, mode)
    } else {
      not has_at_least(spans, byte, mode) or @has(byte, mode) or @has(byte, :exclusive)
    }
  }

  var left = List<Span>()
  for span in spans {
    if not @covers(span) { left.push(span) }
  }

  left
}

pub fn Coverage.add(edit self, span: Span) {
  require not span.range.is_empty()
  claim every byte: Int, mode: Mode {
    if @has(byte, mode) {
      (old self).has(byte, mode)
        or (is_in(span.range, byte) and (mode is :shared or span.mode is :exclusive))
    }
  }

  add_range(edit @in_either_mode, span.range)
  if span.mode is :exclusive { add_range(edit @exclusive, span.range) }
}

fn has_range(tree: IntervalTree, range: Range) -> Bool {
  claim every byte: Int {
    if result and is_in(range, byte) { is_in_tree(tree, byte) }
  }

  if range.is_empty() { return true }

  var found = List<Item>()
  tree.find_overlaps(Range { ..range, end: range.start + 1 }, edit found)
  found.any(item => range.end <= item.end)
}

// Joins the range to those that it overlaps or touches.
fn add_range(edit tree: IntervalTree, range: Range) {
  require not range.is_empty()
  claim every byte: Int {
    if is_in_tree(tree, byte) { is_in_tree(old tree, byte) or is_in(range, byte) }
  }

  var met = List<Item>(), joined = range
  tree.find_overlaps(
    Range { start: max(range.start - 1, 0), end: range.end.saturating_add(1) },
    edit met,
  )
  for item in met {
    invariant joined.start <= range.start and range.end <= joined.end
    invariant every byte: Int {
      if is_in_tree(tree, byte) or is_in(joined, byte) {
        is_in_tree(old tree, byte) or is_in(range, byte)
      }
    }

    tree.remove(Range { start: item.start, end: item.end }, item.owner)
    joined = Range { start: min(joined.start, item.start), end: max(joined.end, item.end) }
  }

  tree.insert(joined, 0)
}

// The claims above are written in these terms.

// Whether it has this byte, in this mode or a stronger one.
pub spec fn Coverage.has(self, byte: Int, mode: Mode) -> Bool {
  is_in_tree(if mode is :shared { @in_either_mode } else { @exclusive }, byte)
}

spec fn is_in_tree(tree: IntervalTree, byte: Int) -> Bool {
  any item: Item { tree.count(item) > 0 and item.start <= byte < item.end }
}
