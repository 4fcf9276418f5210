// Finds the owners whose spans conflict with a request's, and lists each of them once.

import ./interval_tree { Item, Owner }
import ./span_trees { SpanTrees }
import ./spans { Span }

// It's kept from one search to the next, to reuse its memory. The owners have to be small numbers.
pub type Search {
  pub readonly found: List<Owner> = [],
  items: List<Item> = [],
  number: Int = 1,
  last_met: List<Int> = [],  // For each owner, the number of the last search that found it, or 0.
}

pub fn Search.new() -> Search { Search {} }

// Sets `found` to the owners that conflict with any of the spans.
pub fn Search.run(edit self, trees: SpanTrees, spans: [Span]) {
  @found.clear()
  @number += 1
  for span in spans {
    @items.clear()
    trees.find_conflicts(span, edit @items)
    @add_owners()
  }
}

fn Search.add_owners(edit self) {
  for item in @items {
    if @last_met[item.owner] != @number {
      @last_met[item.owner] = @number
      @found.push(item.owner)
    }
  }
}

// Whether any search has found this owner since it was enrolled.
pub fn Search.has_met(self, owner: Owner) -> Bool {
  @last_met.get(owner) is some(number) and number > 0
}

// An owner has to be enrolled before a search can find it.
pub fn Search.enroll(edit self, owner: Owner, has_met: Bool) {
  @last_met.grow_to(owner + 1, 0)
  @last_met[owner] = Int(has_met)
}
