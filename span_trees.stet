// Finds the spans that conflict with a given one.

import ./footprint { Footprint, Replacement }
import ./interval_tree { IntervalTree, Item, Owner }
import ./spans {
  Mode, Offset, Range, Span, encloses, exclusive_of, has_at_least, has_byte, hull, is_in,
}

// Up to this many spans are quicker to search for one at a time.
const max_searched_singly = 4

// Shared spans have a tree of their own, so that a reader never has to look at other readers.
pub type SpanTrees { shared: IntervalTree, exclusive: IntervalTree }

pub fn SpanTrees.new() -> SpanTrees {
  SpanTrees { shared: IntervalTree(), exclusive: IntervalTree() }
}

pub fn SpanTrees.insert(edit self, spans: [Span], owner: Owner) {
  claim @differs_by(old self, 1, spans, owner)
  claim @has_bytes_of(old self, spans, owner)

  for span in spans { @of_mode(span.mode).insert(span.range, owner) }
}

pub fn SpanTrees.remove(edit self, spans: [Span], owner: Owner) {
  claim @differs_by(old self, -1, spans, owner)
  claim (old self).has_bytes_of(self, spans, owner) by {
    bytes_by_counts(old self, self, spans, owner)
  }

  for span in spans { @of_mode(span.mode).remove(span.range, owner) }
}

// Follows an edit of the owner's footprint.
pub inline fn SpanTrees.apply(edit self, change: Replacement, owner: Owner) {
  @remove(change.removed, owner)
  @insert(change.added, owner)
}

// Returns the owner's span that starts there, if it has one.
pub fn SpanTrees.find(self, start: Offset, owner: Owner) -> Span? {
  if @shared.find(start, owner) is some(range) { return Span { range, mode: :shared } }

  Span { range: try @exclusive.find(start, owner), mode: :exclusive }
}

// Returns the least span that conflicts with everything that these do.
pub fn SpanTrees.hull(self) -> Span {
  claim every span: Span, owner: Owner {
    if @count(span, owner) > 0 { encloses(result, span) }
  }

  hull(
    Span { range: @exclusive.extent(), mode: :exclusive },
    Span { range: @shared.extent(), mode: :shared },
  )
}

// Whether some span conflicts with this one, and has an owner that passes the test.
pub fn SpanTrees.any_conflict(self, span: Span, test: pure fn(Owner) -> Bool) -> Bool {
  claim result == any owner: Owner { @is_in_way(owner, span) and test(owner) }

  proof in_way_by_items(self, span)
  @exclusive.any_overlap(span.range, test)
    or (span.mode is :exclusive and @shared.any_overlap(span.range, test))
}

pub fn SpanTrees.has_conflict(self, span: Span) -> Bool {
  claim result == any owner: Owner { @is_in_way(owner, span) }

  @any_conflict(span, _ => true)
}

// Adds the range and the owner of each span that conflicts with this one to `found`.
pub fn SpanTrees.find_conflicts_with_one(self, span: Span, edit found: List<Item>) {
  claim every owner: Owner {
    lists(found, owner) == (lists(old found, owner) or @is_in_way(owner, span))
  }

  claim every item: Item {
    found.has(item) == ((old found).has(item) or @is_item_in_way(item, span))
  }

  proof in_way_by_items(self, span)
  @exclusive.find_overlaps(span.range, edit found)
  if span.mode is :exclusive { @shared.find_overlaps(span.range, edit found) }
}

// Does that for a list of spans. A search for each of many in turn would find a long span again for
// every one that it meets.
pub fn SpanTrees.find_conflicts_with_any(self, spans: [Span], edit found: List<Item>) {
  claim every owner: Owner {
    lists(found, owner)
      == (lists(old found, owner) or any span in spans { @is_in_way(owner, span) })
  }

  if spans.size <= max_searched_singly {
    for span in spans { @find_conflicts_with_one(span, edit found) }
    return
  }

  footprint = Footprint(spans)
  proof any_in_way_by_bytes(self, spans)
  proof any_in_way_by_bytes(self, footprint.spans())
  @find_conflicts_in_one_walk(footprint, edit found)
}

fn SpanTrees.find_conflicts_in_one_walk(self, wanted: Footprint, edit found: List<Item>) {
  claim every owner: Owner {
    lists(found, owner)
      == (lists(old found, owner) or any span in wanted.spans() { @is_in_way(owner, span) })
  }

  prove every span in wanted.spans() {
    every owner: Owner {
      @is_in_way(owner, span)
        == any item: Item { item.owner == owner and @is_item_in_way(item, span) }
    }
  } by {
    in_way_by_items(self, span)
  }

  @exclusive.find_overlaps_of_all(wanted.spans(), edit found)
  @shared.find_overlaps_of_all(exclusive_of(wanted.spans()), edit found)
}

// Returns the parts of `span` that something here conflicts with. They may overlap.
pub fn SpanTrees.busy_parts(self, span: Span) -> List<Span> {
  claim every byte: Int, mode: Mode {
    has_byte(result, byte, mode) == (mode == span.mode and @is_busy(span, byte))
  }

  proof busy_by_items(self, span)
  var found = List<Item>()
  @find_conflicts_with_one(span, edit found)
  found.map(item => Span {
    ..span,
    range: Range { start: max(item.start, span.range.start), end: min(item.end, span.range.end) },
  })
}

fn SpanTrees.of_mode(self, mode: Mode) -> edit IntervalTree {
  match mode {
    :shared => @shared
    :exclusive => @exclusive
  }
}

// The claims above are written in these terms.

// How many times the trees hold this span for this owner.
pub spec fn SpanTrees.count(self, span: Span, owner: Owner) -> Int {
  claim result >= 0

  item = Item { start: span.range.start, end: span.range.end, owner }
  if span.mode is :shared { @shared.count(item) } else { @exclusive.count(item) }
}

// Whether the only change is that the owner has gained the spans, or with a sign of -1, lost them.
pub spec fn SpanTrees.differs_by(
  self,
  before: SpanTrees,
  sign: Int,
  spans: [Span],
  owner: Owner,
) -> Bool {
  every span: Span, each: Owner {
    @count(span, each)
      == before.count(span, each) + if each == owner { sign * spans.count_of(span) } else { 0 }
  }
}

// Whether one of the owner's spans conflicts with this one.
pub spec fn SpanTrees.is_in_way(self, owner: Owner, span: Span) -> Bool {
  any held: Span { @count(held, owner) > 0 and held.conflicts_with(span) }
}

// Whether the byte is in the span, and something here conflicts with the span at that byte.
pub spec fn SpanTrees.is_busy(self, span: Span, byte: Int) -> Bool {
  any held: Span, owner: Owner {
    @count(held, owner) > 0 and is_in(held.range, byte) and span.conflicts_at(byte, held.mode)
  }
}

// Whether one of the owner's spans has this byte, in this mode.
pub spec fn SpanTrees.holds(self, owner: Owner, byte: Int, mode: Mode) -> Bool {
  opaque

  any held: Span {
    @count(held, owner) > 0 and is_in(held.range, byte) and held.mode == mode
  }
}

// Whether it has just the bytes of `fewer`, and for this owner those of the spans.
pub spec fn SpanTrees.has_bytes_of(self, fewer: SpanTrees, spans: [Span], owner: Owner) -> Bool {
  every each: Owner, byte: Int, mode: Mode {
    @holds(each, byte, mode)
      == (fewer.holds(each, byte, mode) or (each == owner and has_byte(spans, byte, mode)))
  }
}

pub spec fn lists(items: [Item], owner: Owner) -> Bool {
  any item in items { item.owner == owner }
}

spec fn SpanTrees.is_item_in_way(self, item: Item, span: Span) -> Bool {
  item.overlaps(span.range)
    and not span.range.is_empty()
    and (@exclusive.count(item) > 0 or (span.mode is :exclusive and @shared.count(item) > 0))
}

proof fn in_way_by_items(trees: SpanTrees, span: Span) {
  claim every owner: Owner {
    if trees.is_in_way(owner, span) {
      any item: Item { item.owner == owner and trees.is_item_in_way(item, span) }
    }
  }

  claim every item: Item {
    if trees.is_item_in_way(item, span) { trees.is_in_way(item.owner, span) }
  } by {
    mode = if trees.exclusive.count(item) > 0 { Mode.exclusive } else { Mode.shared }
    held = Span { range: Range { start: item.start, end: item.end }, mode }
    prove trees.count(held, item.owner) > 0 and held.conflicts_with(span)
  }
}

proof fn busy_by_items(trees: SpanTrees, span: Span) {
  claim every byte: Int {
    if trees.is_busy(span, byte) {
      any item: Item {
        trees.is_item_in_way(item, span) and item.start <= byte < item.end
      }
    }
  }

  claim every item: Item, byte: Int {
    if trees.is_item_in_way(item, span)
        and item.start <= byte < item.end
        and is_in(span.range, byte) {
      trees.is_busy(span, byte)
    }
  } by {
    mode = if trees.exclusive.count(item) > 0 { Mode.exclusive } else { Mode.shared }
    held = Span { range: Range { start: item.start, end: item.end }, mode }
    prove trees.count(held, item.owner) > 0
  }
}

proof fn bytes_by_counts(more: SpanTrees, fewer: SpanTrees, spans: [Span], owner: Owner) {
  require more.differs_by(fewer, 1, spans, owner)
  claim more.has_bytes_of(fewer, spans, owner)
}

pub proof fn in_way_by_bytes(trees: SpanTrees, span: Span) {
  claim every owner: Owner {
    trees.is_in_way(owner, span) == any byte: Int, mode: Mode {
      trees.holds(owner, byte, mode) and span.conflicts_at(byte, mode)
    }
  }
}

pub proof fn any_in_way_by_bytes(trees: SpanTrees, spans: [Span]) {
  claim every owner: Owner {
    (any span in spans { trees.is_in_way(owner, span) }) == any byte: Int, mode: Mode {
      trees.holds(owner, byte, mode)
        and has_at_least(spans, byte, if mode is :shared { :exclusive } else { :shared })
    }
  }
}
