// A list of spans that can lose some near either end without moving the rest.

import ./spans { Span }

// The items begin after `skipped` unused places.
internal type SpanList { places: List<Span>, skipped: Size = 0 } where skipped <= places.size

pub fn SpanList.new(take items: List<Span>) -> SpanList { SpanList { places: items } }

pub fn SpanList.items(self) -> [Span] { @places[@skipped..] }

// Puts `added` in place of the items from `first` up to `past`, and closes any gap from the side
// that has fewer.
pub fn SpanList.replace_range(edit self, first: Size, past: Size, added: [Span]) {
  require first <= past <= @items().size
  claim @items() == (old self).items()[..first] + added + (old self).items()[past..]

  gap = past - first - added.size
  if gap <= 0 or first >= @items().size - past {
    return @places.replace_range(@skipped + first, @skipped + past, added)
  }

  @places[@skipped + first + gap..@skipped + past].copy_from(added)
  @places.copy_items(@skipped, @skipped + gap, first)
  @skipped += gap
  if @skipped > @places.size / 2 { @compact() }
}

fn SpanList.compact(edit self) {
  claim @items() == (old self).items()

  @places.remove_range(0, replace(edit @skipped, 0))
}
