// What the fence has to cover for each wide request.

import ./span_trees { SpanTrees }
import ./spans { Span, encloses, hull_of_all }
import ./striping { RequestId }

// Reading this many spans to fit the fence is quicker than keeping them in trees.
const max_unindexed = 8

// It has trees from when there are more spans than that, until there are none.
internal type Fenced { pub readonly spans: Map<RequestId, Span> = Map(), trees: SpanTrees? = none }
  claim if @trees is some(trees) {
    every id: RequestId, span: Span { trees.count(span, id) == Int(@spans.get(id) == span) }
  }

pub fn Fenced.new() -> Fenced { Fenced {} }

pub fn Fenced.get(self, id: RequestId) -> Span? { @spans.get(id) }

// Replaces a request's span, or removes it.
pub fn Fenced.set(edit self, id: RequestId, span: Span?) {
  claim every each: RequestId {
    @get(each) == if each == id { span } else { (old self).get(each) }
  }

  replaced = if span is some(added) { @spans.put(id, added) } else { @spans.swap_remove(id) }
  if replaced == span { return }

  if @spans.is_empty() {
    @trees = none
  } else if edit @trees is some(trees) {
    if replaced is some(removed) { trees.remove([removed], id) }
    if span is some(added) { trees.insert([added], id) }
  } else if @spans.size > max_unindexed {
    @trees = index_of(@spans)
  }
}

pub fn Fenced.hull(self) -> Span {
  claim every _, span in @spans { encloses(result, span) }

  if @trees is some(trees) { trees.hull() } else { hull_of_all(@spans.values()) }
}

fn index_of(spans: Map<RequestId, Span>) -> SpanTrees {
  claim every id: RequestId, span: Span { result.count(span, id) == Int(spans.get(id) == span) }

  var trees = SpanTrees()
  for id, span in spans {
    invariant every each: RequestId, held: Span {
      trees.count(held, each) == Int(spans.get(each) == held and not _rest.has(each))
    }

    trees.insert([span], id)
  }

  trees
}
