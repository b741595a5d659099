import ./samples { by_columns, sample }
import ./trail { ColumnPair }

fn two_tables() -> Atlas {
  Atlas([sample("a", "site / Oak / Elm"), sample("b", "site / Oak")])
}

const to_b = by_columns(1, "b")

test "a plan gives the trail that it was made from" {
  asked = Plan { start: "a", steps: [to_b] }
  expect asked.stages(two_tables()).map(stage => stage.rows.size) == [2, 1]
  expect asked.walk(two_tables()).map(walked => plan_of(walked)) == asked
}

test "a plan stops at a step that makes no sense" {
  bad = each(
    Step { ..to_b, to: "gone" },
    Step { ..to_b, to: "a" },
    Step { ..to_b, from: 1 },
    Step { ..to_b, from_column: -1 },
    Step { ..to_b, to_column: 1 },
  )
  asked = Plan { start: "a", steps: [bad, to_b] }
  expect asked.stages(two_tables()).size == 1 and asked.walk(two_tables()) is none
  expect Plan { start: "gone" }.stages(two_tables()).is_empty()
}

test "a plan stops at further pairs that make no sense" {
  wide = Atlas(["a", "b"].map(id => sample(id, "p,q,r,s,t / 1,2,3,4,5")))
  expect Plan { start: "a", steps: [by_columns(4, "b")] }.walk(wide)?.rows.size == 1
  fine = ColumnPair { from: 0, from_column: 2, to_column: 2 }
  bad = each(
    by_columns(5, "b"),
    to_b.with_pair(ColumnPair { ..fine, from: 1 }),
    to_b.with_pair(ColumnPair { ..fine, from_column: 5 }),
    to_b.with_pair(ColumnPair { ..fine, to_column: -1 }),
    to_b.with_pair(ColumnPair { ..fine, from_column: 0 }),
    by_columns(2, "b").with_pair(ColumnPair { ..fine, to_column: 1 }),
  )
  expect Plan { start: "a", steps: [bad] }.stages(wide).size == 1
}

test "a plan that was saved before further pairs and punctuation is read as it was" {
  saved = `{"start":"a","steps":[{"from":0,"from_column":0,"to":"b","to_column":0,`
    + `"leniency":{"ignores_zeros":false,"ignores_case":false},"keeps_unmatched":false}]}`
  expect json.decode<Plan>(saved) == Plan { start: "a", steps: [to_b] }
}

test "a plan is saved with its first pair as loose fields, and the rest in further" {
  saved = `{"start":"a","steps":[{"from":1,"from_column":2,"to":"b","to_column":3,`
    + `"leniency":{"ignores_zeros":true,"ignores_case":false,"ignores_punctuation":true},`
    + `"keeps_unmatched":true,"further":[{"from":0,"from_column":4,"to_column":5}]}]}`
  read = json.decode<Plan>(saved)
  expect read.steps[0].pairs().map(pair => (pair.from, pair.from_column, pair.to_column))
    == [(1, 2, 3), (0, 4, 5)]
  expect json.encode(read) == saved
}
