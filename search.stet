// Finds the owners whose spans conflict with a request's, and lists each of them once.

import ./interval_tree { Item, Owner, is_distinct }
import ./span_trees { SpanTrees, lists }
import ./spans { Span }

// It's kept from one search to the next, to reuse its memory. The owners have to be small numbers.
pub type Search {
  pub readonly found: List<Owner> = [],
  items: List<Item> = [],
  number: Int = 1,
  last_met: List<Int> = [],  // For each owner, the number of the last search that found it, or 0.
}
  claim @number > 0 and every number in @last_met { number <= @number }
  claim is_distinct(@found)

pub fn Search.new() -> Search { Search {} }

// Sets `found` to the owners that conflict with any of the spans.
pub fn Search.run(edit self, trees: SpanTrees, spans: [Span]) {
  claim every owner: Owner {
    @found.has(owner) == any span in spans { trees.is_in_way(owner, span) }
  }

  claim @remembers(old self)

  @found.clear()
  @items.clear()
  @number += 1
  trees.find_conflicts_with_any(spans, edit @items)
  @add_owners()
}

fn Search.add_owners(edit self) {
  proved require @is_marked()
  claim @is_marked() and @remembers(old self)
  claim every owner: Owner {
    @found.has(owner) == ((old @found).has(owner) or lists(@items, owner))
  }

  for item in @items {
    invariant @is_marked() and @remembers(old self)

    if @last_met[item.owner] != @number {
      @last_met[item.owner] = @number
      @found.push(item.owner)
    }
  }
}

// Whether any search has found this owner since it was enrolled.
pub fn Search.has_met(self, owner: Owner) -> Bool {
  @last_met.get(owner) is some(number) and number > 0
}

// An owner has to be enrolled before a search can find it.
pub fn Search.enroll(edit self, owner: Owner, has_met: Bool) {
  claim every each: Owner {
    @has_met(each) == if each == owner { has_met } else { (old self).has_met(each) }
  }

  @last_met.grow_to(owner + 1, 0)
  @last_met[owner] = Int(has_met)
}

// Whether this search's number is on just the owners that it has found.
spec fn Search.is_marked(self) -> Bool {
  every owner: Owner { @found.has(owner) == (@last_met.get(owner) == @number) }
}

// Whether it has met all of the owners that it had before, and those that it has now found.
pub spec fn Search.remembers(self, before: Search) -> Bool {
  every owner: Owner {
    if before.has_met(owner) or @found.has(owner) { @has_met(owner) }
  }
}
