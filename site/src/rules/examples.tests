import ./dataset { Dataset }
import ./leniency { just_capitals, just_punctuation, just_zeros, strictest, zeros_and_case }
import ./samples { by_columns }

// A code's parts are written with a bar between them.
fn written(code: Str) -> Written {
  Written { cells: code.split('|').list().map(cell => Frozen.of(Text(cell))) }
}

fn split(rows: [Str]) -> Shared {
  cells = rows.map(row => row.split('|').list().map(cell => Text(cell)))
  Frozen.of(Dataset("t", "T", "", List.filled(cells[0].size, Text("part")), cells))
}

fn by_every_column(target: Shared, leniency: Leniency) -> Step {
  Step { ..by_columns(target.columns.size, "t"), leniency }
}

// The codes of `own` that aren't in `other`, which are the same whichever side of the hop it's on.
fn misses(own: Shared, other: Shared, leniency: Leniency) -> List<Miss> {
  (step, from_own, from_other) = (by_every_column(other, leniency), Trail(own), Trail(other))
  found = Examples(from_own, step, other).misses(:left)
  expect Examples(from_other, step, own).misses(:right) == found
  found
}

fn repeats(left: Shared, right: Shared, leniency: Leniency) -> List<Repeat> {
  before = Trail(left)
  Examples(before, by_every_column(right, leniency), right).repeats()
}

test "each code that fails to match is given its reason, with the costliest first" {
  found = misses(
    split(["x", "007", " ", "OAK", "", "01A", "St. Ann's", "ok", "-", "--"]),
    split(["7", "Oak", "", "1a", "St Anns", "ok"]),
    strictest,
  )
  expect found == [
    Miss { code: written(""), rows: 3, reason: :no_code },
    Miss { code: written("x"), rows: 1, reason: :absent },
    Miss { code: written("007"), rows: 1, reason: :differs(written("7"), just_zeros) },
    Miss { code: written("OAK"), rows: 1, reason: :differs(written("Oak"), just_capitals) },
    Miss { code: written("01A"), rows: 1, reason: :differs(written("1a"), zeros_and_case) },
    Miss {
      code: written("St. Ann's"),
      rows: 1,
      reason: :differs(written("St Anns"), just_punctuation),
    },
    Miss { code: written("--"), rows: 1, reason: :absent },
  ]
}

test "a missing code isn't offered as what another code nearly matched" {
  expect misses(split(["NA"]), split(["N/A"]), strictest)[0].reason == :absent
}

test "a difference that's already ignored isn't blamed" {
  expect misses(split(["01A"]), split(["1a"]), just_zeros)[0].reason
    == :differs(written("1a"), just_capitals)
}

fn reason_for(code: Str, others: Str, leniency: Leniency = strictest) -> Reason {
  misses(split([code]), split(others.split_text(" / ")), leniency)[0].reason
}

test "a code that needs punctuation and another box may be a spelling, until one is ticked" {
  expect reason_for("00-12-B", "12B") == :spelling(written("12B"))
  expect reason_for("a#1|2", "A1|2") == :spelling(written("A1|2"))
  expect reason_for("00-12-B", "12B", leniency: just_zeros)
    == :differs(written("12B"), just_punctuation)
  expect reason_for("00-12-B", "12B", leniency: just_punctuation)
    == :differs(written("12B"), just_zeros)
  expect reason_for("00-12-B", "12b", leniency: just_punctuation)
    == :differs(written("12b"), zeros_and_case)
}

test "a code that's near several is blamed on one box if it can be, and punctuation is the last" {
  expect reason_for("01A", "0-1A / 1a / 01a / 1A") == :differs(written("1A"), just_zeros)
  expect reason_for("01A", "0-1A / 1a / 01a") == :differs(written("01a"), just_capitals)
  expect reason_for("01A", "1-a / 1a / 0-1A") == :differs(written("0-1A"), just_punctuation)
}

test "repeats leave out blanks, and codes that match once or never" {
  expect repeats(
    split(["a", "a", "b", "c", "", "z", "z"]),
    split(["a", "b", "b", "b", "c", "", ""]),
    strictest,
  )
    == [
      Repeat { code: written("b"), left: 1, right: 3 },
      Repeat { code: written("a"), left: 2, right: 1 },
    ]
}

test "a code of several parts is only a near miss if one row is near it in every part" {
  found = misses(
    split(["a|01", "B|2", "A|01", "c.|3", "--|4.", "--|5", "a|02", "z|1", "1|a"]),
    split(["a|1", "b|2", "c|3", "--|4", "..|5"]),
    strictest,
  )
  expect found.map(miss => (miss.code.shown(), miss.reason)) == [
    ("a · 01", :differs(written("a|1"), just_zeros)),
    ("B · 2", :differs(written("b|2"), just_capitals)),
    ("A · 01", :differs(written("a|1"), zeros_and_case)),
    ("c. · 3", :differs(written("c|3"), just_punctuation)),
    ("-- · 4.", :differs(written("--|4"), just_punctuation)),
    ("-- · 5", :never_together),
    ("a · 02", :absent),
    ("z · 1", :absent),
    ("1 · a", :absent),
  ]
}

test "a near miss is named even if its parts are also there apart" {
  expect misses(split(["a|01"]), split(["a|1", "b|01"]), strictest)[0].reason
    == :differs(written("a|1"), just_zeros)
}

test "parts are looked for with the hop's settings, and in rows that have a blank" {
  expect misses(split(["a|02"]), split(["a|N/A", "|2"]), just_zeros)
    == [Miss { code: written("a|02"), rows: 1, reason: :never_together }]
}

test "a blank or a missing code in any part is counted on one line" {
  rows = split(["a|", "|1", "a|N/A", "-|-"])
  expect misses(rows, rows, loosest).map(miss => (miss.rows, miss.reason)) == [(4, :no_code)]
}

test "codes that repeat are shown whole, and those that only look alike are kept apart" {
  rows: List<Str> = ["a · b|c", "a| b · c "]
  found = repeats(split(rows), split(rows + rows), strictest)
  expect found.map(it => (it.code.shown(), it.left, it.right))
    == List.filled(2, ("a · b · c", 1, 2))
}
