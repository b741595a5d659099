test "a tally counts the rows that are lost and repeated on each side" {
  left: List<Int?> = [1, 1, 2, none, 9, 3]
  right: List<Int?> = [1, 2, 2, 2, none, 8, 3, 3, 7]
  expect forecast(left, right, false) == Tally {
    before: 6,
    after: 7,
    unmatched: 2,
    lost: 2,
    repeated: 2,
    extra_copies: 3,
    reused: 1,
    unused: 3,
  }

  expect forecast(left, right, true) == Tally { ..forecast(left, right, false), after: 9, lost: 0 }
}

test "a lookup repeats rows, although their number stays the same" {
  tally = forecast([1, 1], [1], false)
  expect tally.after == tally.before and tally.repeats_rows()
}

test "a lost row can hide a repeated one" {
  tally = forecast([1, 2], [1, 1], false)
  expect tally.after == tally.before and tally.repeats_rows()
}

test "blanks and unmatched duplicates repeat nothing" (keeps_unmatched: Bool) {
  expect not forecast([none, none, 1, 1], [none, none, 2, 2], keeps_unmatched).repeats_rows()
}
