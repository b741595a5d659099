import ./samples { sample }

fn two_tables() -> Atlas {
  Atlas([sample("a", "site / Oak / Elm"), sample("b", "site / Oak")])
}

const to_b = Step { from: 0, from_column: 0, to: "b", to_column: 0 }

test "a plan gives the trail that it was made from" {
  asked = Plan { start: "a", steps: [to_b] }
  expect asked.stages(two_tables()).map(stage => stage.rows.size) == [2, 1]
  expect asked.walk(two_tables()).map(walked => plan_of(walked)) == asked
}

test "a plan stops at a step that makes no sense" {
  bad = each(
    Step { ..to_b, to: "gone" },
    Step { ..to_b, to: "a" },
    Step { ..to_b, from: 1 },
    Step { ..to_b, from_column: -1 },
    Step { ..to_b, to_column: 1 },
  )
  asked = Plan { start: "a", steps: [bad, to_b] }
  expect asked.stages(two_tables()).size == 1 and asked.walk(two_tables()) is none
  expect Plan { start: "gone" }.stages(two_tables()).is_empty()
}
