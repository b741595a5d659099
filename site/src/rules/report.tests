import ./dataset { Dataset }
import ./leniency { just_capitals, just_punctuation, just_zeros, loosest, zeros_and_case }
import ./samples { by_columns, homes_in, outline, sample }
import ./trail { ColumnPair }

const step = by_columns(1, "b")

test "each rescue matches as many more rows as it promised" {
  before = Trail(sample("a", "code / 01 / 01 / X / 02B / z"))
  target = sample("b", "code / 1 / x / 2b")
  first = report_on(before, step, target)
  expect first.tally.lost == 5
    and first.rescue == Rescue { added: just_zeros, leniency: just_zeros, rows: 2 }
  second = report_on(before, Step { ..step, leniency: just_zeros }, target)
  expect second.tally.lost == 3
    and second.rescue == Rescue { added: just_capitals, leniency: zeros_and_case, rows: 2 }
  third = report_on(before, Step { ..step, leniency: zeros_and_case }, target)
  expect third.tally.lost == 1 and third.rescue is none
}

test "punctuation is offered last, and takes no rows from the offer of zeros and capitals" {
  before = Trail(sample("a", "code / 01A / B-2 / B-2"))
  target = sample("b", "code / 1a / 0-1A / B2")
  expect report_on(before, step, target).rescue
    == Rescue { added: zeros_and_case, leniency: zeros_and_case, rows: 1 }
  expect report_on(before, Step { ..step, leniency: zeros_and_case }, target).rescue
    == Rescue { added: just_punctuation, leniency: loosest, rows: 2 }
}

test "a rescue leaves punctuation ignored" {
  asked = Step { ..step, leniency: just_punctuation }
  found = report_on(Trail(sample("a", "code / 0-1A")), asked, sample("b", "code / 1a"))
  expect found.rescue == Rescue { added: zeros_and_case, leniency: loosest, rows: 1 }
}

test "each side that's repeated gives an example of a wrong sum" {
  found = report_on(
    Trail(sample("a", "code,cats / x,1 / x,2")),
    step,
    sample("b", "code,dogs / x,10 / x,20 / x,30"),
  )
  expect found.inflated.map(it => (it.column, it.total.added_up, it.total.counted_once))
    == [("cats", 9.0, 3.0), ("dogs", 120.0, 60.0)]
}

test "a lookup isn't blamed for a sum that an earlier hop threw off" {
  before = Trail(sample("a", "code,cats / x,1")).hop(step, sample("b", "code / x / x"))
    else panic("it's small")
  found = report_on(before, Step { ..step, to: "c" }, sample("c", "code,dogs / x,10"))
  expect found.inflated.map(it => (it.column, it.total.added_up)) == [("dogs", 20.0)]
}

test "the examples follow the hop's settings" {
  found = report_on(
    Trail(sample("a", "code / 01 / x / y")),
    Step { ..step, leniency: zeros_and_case },
    sample("b", "code / 1 / 1 / X / z"),
  )
  expect found.misses.map(miss => miss.code.shown()) == ["y"]
  expect found.unused.map(miss => miss.code.shown()) == ["z"]
  expect found.repeats.map(it => (it.code.shown(), it.left, it.right)) == [("01", 1, 2)]
}

test "a rescue only counts the rows that would then match in every pair" {
  before = Trail(sample("a", "school,month / S1,01 / S1,02 / S2,01 / s1,02"))
  found = report_on(before, by_columns(2, "b"), sample("b", "school,month / S1,1 / S1,2 / S2,2"))
  expect found.rescue == Rescue { added: just_zeros, leniency: just_zeros, rows: 2 }
}

const spellings: List<Text> = ["", " ", "7", "07", "a", "A", " a", "N/A", "-", "0-7", "a.", "--"]

fn spelled(rows: [(u8, u8)]) -> Shared {
  cells: List<List<Text>> =
    rows.map(((p, q)) => [spellings[Int(p) % spellings.size], spellings[Int(q) % spellings.size]])
  Frozen.of(Dataset("t", "T", "", ["p", "q"], cells))
}

test "the examples account for every row in the tally" (
  a: List<(u8, u8)>,
  b: List<(u8, u8)>,
  leniency: Leniency,
) {
  (before, target) = (Trail(spelled(a)), spelled(b))
  asked = Step { ..by_columns(each(1, 2), "t"), leniency }
  found = report_on(before, asked, target)
  expect found.misses.sum(miss => miss.rows) == found.tally.unmatched
  expect found.unused.sum(miss => miss.rows) == found.tally.unused
  expect found.repeats.is_empty() != found.tally.repeats_rows()

  // With no offer, neither zeros and capitals nor punctuation would match another row.
  looser = each(
    Leniency { ..leniency, ignores_zeros: true, ignores_case: true },
    Leniency { ..leniency, ignores_punctuation: true },
  )
  rescued = Step { ..asked, leniency: found.rescue?.leniency else looser }
  expect found.tally.unmatched - before.forecast(rescued, target).unmatched
    == (found.rescue?.rows else 0)
}

test "a long cell isn't read for each of its rows, whether it matches, nearly does or doesn't" {
  start = each("1a", "01a", "1A", "1-a", "01A", "0-1A", "9z")

  // With the id as a further pair, the one long cell is part of thousands of different codes.
  by_outline = Step { ..step, from: 1 }
  asked =
    each(by_outline, by_outline.with_pair(ColumnPair { from: 0, from_column: 1, to_column: 1 }))
  target = sample("b", "outline,id / {outline("1a")},H0 / {outline("2b")},H1")
  found = report_on(homes_in(start, "2b"), asked, target)
  rows_each = if asked.further.is_empty() { 5000 } else { 1 }
  expect found.misses.sum(miss => miss.rows)
    == 10_000 - rows_each * (if start == "1a" { 2 } else { 1 })
  expect found.unused.size == Int(start != "1a")
}
