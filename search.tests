import ./spans { reading, writing }

test "an owner is found once, however many of its spans conflict, and is then known to have been met" {
  var trees = SpanTrees(), search = Search()
  trees.insert([writing(0, 2), writing(4, 6)], 0)
  trees.insert([reading(8, 9)], 1)
  for owner in 0..2 { search.enroll(owner, false) }

  search.run(trees, [reading(0, 5), reading(5, 9)])
  expect search.found == [0] and search.has_met(0) and not search.has_met(1)
  search.run(trees, [writing(5, 9)])
  expect search.found == [0, 1] and search.has_met(1)
  search.enroll(1, false)
  expect not search.has_met(1)
}
