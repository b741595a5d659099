import ./samples { by_columns, sample }

fn listed(before: Trail, step: Step, atlas: Atlas) -> List<(Int, Int, Int, Bool)> {
  candidates(before, step, atlas)
    .map(it => (it.pair.from, it.pair.from_column, it.pair.to_column, it.is_likely))
}

test "pairs come from every table on the trail, likely ones first, and reuse no column" {
  a = sample("a", "site,cats,year / Oak,1,2024 / Elm,2,2024")
  b = sample("b", "site,term,spot / Oak,fall,Oak / Elm,spring,Elm")
  c = sample("c", "site,year,term,dogs / Oak,2024,fall,1 / Elm,2025,spring,2")
  atlas = Atlas([a, b, c])
  before = Trail(a).hop(by_columns(1, "b"), b) else panic("it's small")
  step = by_columns(1, "c")
  expect listed(before, step, atlas) == [(1, 1, 2, true), (0, 2, 1, true), (0, 1, 3, false)]
  by_term = step.with_pair(ColumnPair { from: 1, from_column: 1, to_column: 2 })
  expect listed(before, by_term, atlas) == [(0, 2, 1, true), (0, 1, 3, false)]
}

test "there's no fifth pair" {
  atlas = Atlas(["a", "b"].map(id => sample(id, "p,q,r,s,t / 1,2,3,4,5")))
  start = Trail(atlas.tables[0])
  expect listed(start, by_columns(3, "b"), atlas) == [(0, 3, 3, true), (0, 4, 4, true)]
  expect listed(start, by_columns(4, "b"), atlas).is_empty()
}
