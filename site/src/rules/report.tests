import ./samples { sample }

const step = Step { from: 0, from_column: 0, to: "b", to_column: 0 }

test "each rescue matches as many more rows as it promised" {
  before = Trail(sample("a", "code / 01 / 01 / X / 02B / z"))
  target = sample("b", "code / 1 / x / 2b")
  first = report_on(before, step, target)
  no_zeros = Leniency { ignores_zeros: true }
  expect first.tally.lost == 5 and first.rescue == Rescue { leniency: no_zeros, rows: 2 }
  second = report_on(before, Step { ..step, leniency: no_zeros }, target)
  expect second.tally.lost == 3 and second.rescue == Rescue { leniency: codes.loosest, rows: 2 }
  third = report_on(before, Step { ..step, leniency: codes.loosest }, target)
  expect third.tally.lost == 1 and third.rescue is none
}

test "each side that's repeated gives an example of a wrong sum" {
  found = report_on(
    Trail(sample("a", "code,cats / x,1 / x,2")),
    step,
    sample("b", "code,dogs / x,10 / x,20 / x,30"),
  )
  expect found.inflated.map(it => (it.column, it.total.added_up, it.total.counted_once))
    == [("cats", 9.0, 3.0), ("dogs", 120.0, 60.0)]
}

test "a lookup isn't blamed for a sum that an earlier hop threw off" {
  before = Trail(sample("a", "code,cats / x,1")).hop(step, sample("b", "code / x / x"))
    else panic("it's small")
  found = report_on(before, Step { ..step, to: "c" }, sample("c", "code,dogs / x,10"))
  expect found.inflated.map(it => (it.column, it.total.added_up)) == [("dogs", 20.0)]
}

test "the examples follow the hop's settings" {
  found = report_on(
    Trail(sample("a", "code / 01 / x / y")),
    Step { ..step, leniency: codes.loosest },
    sample("b", "code / 1 / 1 / X / z"),
  )
  expect found.misses.map(miss => miss.code) == ["y"]
  expect found.unused.map(miss => miss.code) == ["z"]
  expect found.repeats == [Repeat { code: "01", left: 1, right: 2 }]
}
