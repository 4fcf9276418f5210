// A list of spans that can gain or lose some near either end without moving the rest.

import ./spans { Span, no_bytes }

// The items begin after `skipped` unused places.
internal type SpanList { places: List<Span>, skipped: Size = 0 } where skipped <= places.size

pub fn SpanList.new(take items: List<Span>) -> SpanList { SpanList { places: items } }

pub fn SpanList.items(self) -> [Span] { @places[@skipped..] }

// Puts `added` in place of the items from `first` up to `past`, and moves those on the side that
// has fewer.
pub fn SpanList.replace_range(edit self, first: Size, past: Size, added: [Span]) {
  require first <= past <= @items().size
  claim @items() == (old self).items()[..first] + added + (old self).items()[past..]

  gap = past - first - added.size
  if gap == 0 or first >= @items().size - past {
    return @places.replace_range(@skipped + first, @skipped + past, added)
  }

  if @skipped + gap < 0 { @add_unused(@items().size / 4 - gap) }
  @places.copy_items(@skipped, @skipped + gap, first)
  @places[@skipped + first + gap..@skipped + past].copy_from(added)
  @skipped += gap
  if @skipped > @places.size / 2 { @compact() }
}

fn SpanList.add_unused(edit self, count: Size) {
  claim @items() == (old self).items() and @skipped == old @skipped + count

  @places.replace_range(0, 0, List.filled(count, no_bytes))
  @skipped += count
}

fn SpanList.compact(edit self) {
  claim @items() == (old self).items()

  @places.remove_range(0, replace(edit @skipped, 0))
}
