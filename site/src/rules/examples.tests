import ./join
import ./numbering { numbered }

test "each code that fails to match is given its reason, with the costliest first" {
  found = misses(
    ["x", "007", " ", "OAK", "", "01A", "St. Ann's", "ok", "-", "--"],
    ["7", "Oak", "", "1a", "St Anns", "ok"],
    codes.strictest,
  )
  expect found == [
    Miss { code: "", rows: 3, reason: :no_code },
    Miss { code: "x", rows: 1, reason: :absent },
    Miss { code: "007", rows: 1, reason: :zeros("7") },
    Miss { code: "OAK", rows: 1, reason: :capitals("Oak") },
    Miss { code: "01A", rows: 1, reason: :zeros_and_capitals("1a") },
    Miss { code: "St. Ann's", rows: 1, reason: :spelling("St Anns") },
    Miss { code: "--", rows: 1, reason: :absent },
  ]
}

test "a missing code isn't offered as what another code nearly matched" {
  expect misses(["NA"], ["N/A"], codes.strictest)[0].reason == :absent
}

test "a difference that's already ignored isn't blamed" {
  expect misses(["01A"], ["1a"], Leniency { ignores_zeros: true })[0].reason == :capitals("1a")
}

test "repeats leave out blanks, and codes that match once or never" {
  expect repeats(
    ["a", "a", "b", "c", "", "z", "z"],
    ["a", "b", "b", "b", "c", "", ""],
    codes.strictest,
  ) == [Repeat { code: "b", left: 1, right: 3 }, Repeat { code: "a", left: 2, right: 1 }]
}

const spellings: List<Text> = ["", " ", "7", "07", "a", "A", " a", "N/A", "-"]

test "the examples account for every row in the tally" (
  a: List<u8>,
  b: List<u8>,
  leniency: Leniency,
) {
  left = a.map(n => spellings[Int(n) % spellings.size])
  right = b.map(n => spellings[Int(n) % spellings.size])
  numbers =
    numbered(left.map(cell => code_of(cell, leniency)), right.map(cell => code_of(cell, leniency)))
  tally = join.forecast(numbers.left, numbers.right, false)
  expect misses(left, right, leniency).sum(miss => miss.rows) == tally.unmatched
  expect misses(right, left, leniency).sum(miss => miss.rows) == tally.unused
  expect repeats(left, right, leniency).is_empty() != tally.repeats_rows()
}
