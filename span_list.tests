import ./spans { reading }

test "spans that are removed from the front don't keep their places" {
  var list = SpanList(List.filled_by(100, n => reading(n, n + 1)))
  for n in 1..100 {
    list.replace_range(0, 1, [])
    expect list.items()[0] == reading(n, n + 1)
    expect list.places.size <= 2 * list.items().size
  }
}

type Few = Int where 0 <= it <= 3
data EndEdit { is_at_front: Bool, removed: Few, added: Few }

// The spans in the middle may move when the list makes room or gives some back, which is seldom.
test "edits near either end leave the rest of the spans in their places" (edits: [EndEdit; 3]) {
  middle = reading(1, 2)
  sides = List.filled(1000, reading(0, 1))
  var list = SpanList(sides + [middle] + sides), moves = 0
  for step in 0..90 {
    EndEdit { is_at_front, removed, added } = edits[step % 3]
    first = if is_at_front { 1 } else { list.items().size - 1 - removed }
    place = list.places.find(middle)
    list.replace_range(first, first + removed, sides[..added])
    moves += Int(list.places.find(middle) != place)
  }

  expect moves <= 1
}
