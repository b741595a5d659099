test "the boxes are named in one order, with an and before the last" {
  expect just_capitals.words() == "capitals"
  expect just_punctuation.plus(just_zeros).words() == "leading zeros and punctuation"
  expect loosest.words() == "leading zeros, capitals and punctuation"
}

test "a box changes nothing but itself" (start: Leniency, box: Difference, is_ticked: Bool) {
  for other in Difference.all {
    expect start.with_box(box, is_ticked).ignores(other)
      == if other == box { is_ticked } else { start.ignores(other) }
  }
}

// This fails if a new box is left out of `loosest` or of `route_order`.
test "a route tries every set of boxes, with the fewest first" {
  tried = [strictest] + route_order + [loosest]
  sizes = tried.map(boxes => Difference.all.count(box => boxes.ignores(box)))
  expect Set.of(tried).size == 2.pow(Difference.all.size) and sizes == sizes.sorted()
}
