import ./samples { sample }
import ./trail { Step }

fn summary(total: Total) -> (F64, F64, F64, Bool, Bool) {
  (total.added_up, total.counted_once, total.original, total.double_counts, total.leaves_out)
}

test "a lookup double counts the table that's looked in, and leaves out rates and codes" {
  // Two schools are the same size, and both have to be counted.
  schools = sample("schools", "area,pupils,pass_rate / 1,100,50 / 1,100,60 / 2,30,70 / 9,4,80")
  areas = sample("areas", "area,budget / 1,1000 / 2,500 / 3,")
  step = Step { from: 0, from_column: 0, to: "areas", to_column: 0 }
  joined = Trail(schools).hop(step, areas) else panic("it's small")
  expect totals_of(joined).map(total => summary(total)) == [
    (230.0, 230.0, 234.0, false, true),
    (2500.0, 1500.0, 1500.0, true, false),
  ]
  expect copy_counts(joined, 1) == [2, 1, 0]
}
