import ./leniency { just_zeros }
import ./samples { by_columns, sample }

fn listed(before: Trail, step: Step, atlas: Atlas) -> List<(Int, Int, Int, Bool)> {
  candidates(before, step, atlas)
    .map(it => (it.pair.from, it.pair.from_column, it.pair.to_column, it.is_likely))
}

test "pairs come from every table on the trail, likely ones first, and reuse no column" {
  a = sample("a", "site,cats,year / Oak,1,2024 / Elm,2,2024")
  b = sample("b", "site,term,spot / Oak,fall,Oak / Elm,spring,Elm")
  c = sample("c", "site,year,term,dogs / Oak,2024,fall,1 / Elm,2025,spring,2")
  atlas = Atlas([a, b, c])
  before = Trail(a).hop(by_columns(1, "b"), b) else panic("it's small")
  step = by_columns(1, "c")
  expect listed(before, step, atlas) == [(1, 1, 2, true), (0, 2, 1, true), (0, 1, 3, false)]
  by_term = step.with_pair(ColumnPair { from: 1, from_column: 1, to_column: 2 })
  expect listed(before, by_term, atlas) == [(0, 2, 1, true), (0, 1, 3, false)]
}

test "there's no fifth pair" {
  atlas = Atlas(["a", "b"].map(id => sample(id, "p,q,r,s,t / 1,2,3,4,5")))
  start = Trail(atlas.tables[0])
  expect listed(start, by_columns(3, "b"), atlas) == [(0, 3, 3, true), (0, 4, 4, true)]
  expect listed(start, by_columns(4, "b"), atlas).is_empty()
}

// The column of the second table in the pair that's offered.
fn offered(a: Str, b: Str, step: Step = by_columns(1, "b")) -> Text? {
  atlas = Atlas([sample("a", a), sample("b", b)])
  (start, target) = (Trail(atlas.tables[0]), atlas.tables[1])
  mend = try mend_for(start, step, target, candidates(start, step, atlas))
  target.columns[mend.pair.to_column].name
}

test "the offer keeps the most rows matched, then makes the fewest copies, then is the first" {
  a = "k,p,q / x,1,1 / x,2,2"
  expect offered(a, "k,p,q / x,1,1 / x,3,1 / x,3,2 / y,2,9") == "q"
  expect offered(a, "k,p,q / x,1,1 / x,1,2 / x,2,9") == "q"
  expect offered(a, "k,p,q / x,1,1 / x,2,2") == "p"
}

test "nothing is offered unless it cuts the copies, leaves a row matched and is likely" {
  step = Step { ..by_columns(1, "b"), keeps_unmatched: each(false, true) }
  expect offered("k,p / x,1", "k,p / x,1 / x,2", step: step) == "p"
  expect offered("k,p / x,1", "k,p / x,1 / x,1", step: step) is none
  expect offered("k,p / x,1", "k,p / x,2 / x,2 / y,1", step: step) is none
  expect offered("k,p / x,1", "k,q / x,1 / x,2", step: step) is none
  expect offered("k,p / x,1 / x,2", "k,p / x,1", step: step) is none
}

test "pairs are tried with the hop's settings" {
  (a, b) = ("k,p / x,01", "k,p / x,1 / x,2")
  lenient = Step { ..by_columns(1, "b"), leniency: just_zeros }
  expect offered(a, b) is none and offered(a, b, step: lenient) == "p"
}

test "only the first twenty likely pairs are tried" {
  useless = each(19, 20)
  (names, cells) = (List.filled_by(useless, at => "c{at}").join(","), "0,".repeat(useless))
  a = "k,{names},p / x,{cells}1"
  expect offered(a, "{a} / x,{cells}2") == if useless == 19 { some(Text("p")) } else { none }
}
