import ./samples { sample }

test "a link can be followed either way, and a table isn't its own neighbor" {
  made = Atlas([
    sample("a", "n,site / 1,Oak / 2,Elm"),
    sample("b", "site / Oak / Elm"),
    sample("c", "x / 1"),
  ])
  expect made.neighbors("a").map(next => next.target.id) == ["b", "c"]
  expect made.likely_neighbors("a").map(next => (next.link.from_column, next.link.to_column))
    == [(1, 0)]
  expect made.neighbors("b").map(next => (next.link.from_column, next.link.to_column)) == [(0, 1)]
}
