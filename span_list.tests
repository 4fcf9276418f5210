import ./spans { reading }

test "spans that are removed from the front don't keep their places" {
  var list = SpanList(List.filled_by(100, n => reading(n, n + 1)))
  for n in 1..100 {
    list.replace_range(0, 1, [])
    expect list.items()[0] == reading(n, n + 1)
    expect list.places.size <= 2 * list.items().size
  }
}
