test "equal codes get equal numbers, and one that can't match gets none" {
  found = numbered<Text>(["b", none, "z", "a"], ["a", none, "b", "a"], :unnumbered)
  expect found == Numbered { left: [2, none, none, 0], right: [0, none, 2, 0] }
}

test "codes that are only on the left can be told from each other, and from blanks" {
  found = numbered<Text>(["z", none, "y", "a", "z"], ["a", none], :numbered)
  expect found == Numbered { left: [2, none, 4, 0, 2], right: [0, none] }
}
