import ./dataset { Shared }
import ./samples { by_columns, sample }
import ./trail { ColumnPair, Step }

fn summary(total: Total) -> (F64, F64, F64, Bool, Bool) {
  (total.added_up, total.counted_once, total.original, total.double_counts, total.leaves_out)
}

test "a lookup double counts the table that's looked in, and leaves out rates and codes" {
  // Two schools are the same size, and both have to be counted.
  schools = sample("schools", "area,pupils,pass_rate / 1,100,50 / 1,100,60 / 2,30,70 / 9,4,80")
  areas = sample("areas", "area,budget / 1,1000 / 2,500 / 3,")
  step = by_columns(1, "areas")
  joined = Trail(schools).hop(step, areas) else panic("it's small")
  expect totals_of(joined).map(total => summary(total)) == [
    (230.0, 230.0, 234.0, false, true),
    (2500.0, 1500.0, 1500.0, true, false),
  ]
  expect copy_counts(joined, 1) == [2, 1, 0]
}

type Area = north | south | east
type Entries = List<(Area, i8)> where 1 <= it.size <= 5

fn ledger(name: Str, entries: Entries) -> Shared {
  sample(name, "area,cost" + entries.map(((area, cost)) => " / {area.name},{cost}").join(""))
}

// The sums that `own` gives beside `others`, in whole numbers.
fn model_summary(own: Entries, others: Entries, is_kept: Bool) -> (F64, F64, F64, Bool, Bool) {
  var added_up = 0, counted_once = 0, double_counts = false, leaves_out = false
  for (area, cost) in own {
    times = max(others.count(other => other.0 == area), Int(is_kept))
    added_up += times * cost
    counted_once += min(times, 1) * cost
    double_counts = double_counts or times > 1
    leaves_out = leaves_out or times == 0
  }

  original = own.sum(((_, cost)) => Int(cost))
  (F64(added_up), F64(counted_once), F64(original), double_counts, leaves_out)
}

test "the totals agree with sums in whole numbers" (a: Entries, b: Entries, keeps_unmatched: Bool) {
  step = Step { ..by_columns(1, "b"), keeps_unmatched }
  joined = Trail(ledger("a", a)).hop(step, ledger("b", b)) else panic("it's small")
  expect totals_of(joined).map(total => summary(total))
    == [model_summary(a, b, keeps_unmatched), model_summary(b, a, false)]
}

test "an eighth that's written with a decimal comma isn't added up as 125" {
  [total] = totals_of(Trail(sample("flour", "kilos;bag / 2;a / 3;b / 0,125;c")))
    else panic("one column has amounts")
  expect (total.added_up, total.unreadable) == (5.0, 1)
}

test "a column in a further pair gets no total, whichever table it's from" {
  step = by_columns(1, "b")
  first = Trail(sample("a", "site,lot,cats / x,7,1")).hop(step, sample("b", "site,dogs / x,2"))
    else panic("it's small")
  by_lot = Step { ..step, from: 1, to: "c" }.with_pair(ColumnPair {
    from: 0,
    from_column: 1,
    to_column: 2,
  })

  second = first.hop(by_lot, sample("c", "site,eels,lot / x,3,7")) else panic("it's small")
  expect totals_of(second).map(total => total.added_up) == [1.0, 2.0, 3.0]
}
