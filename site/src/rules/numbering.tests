test "equal codes get equal numbers, and one that can't match gets none" {
  found = numbered<Text>(["b", none, "z", "a"], ["a", none, "b", "a"])
  expect found == Numbered { left: [2, none, none, 0], right: [0, none, 2, 0] }
}
