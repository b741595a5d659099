// A code's parts are written with a bar between them.
fn split(rows: [Str]) -> List<Parts> {
  rows.map(row => row.split('|').list().map(cell => Text(cell)))
}

test "each code that fails to match is given its reason, with the costliest first" {
  found = misses(
    split(["x", "007", " ", "OAK", "", "01A", "St. Ann's", "ok", "-", "--"]),
    split(["7", "Oak", "", "1a", "St Anns", "ok"]),
    codes.strictest,
  )
  expect found == [
    Miss { code: "", rows: 3, reason: :no_code },
    Miss { code: "x", rows: 1, reason: :absent },
    Miss { code: "007", rows: 1, reason: :zeros("7") },
    Miss { code: "OAK", rows: 1, reason: :capitals("Oak") },
    Miss { code: "01A", rows: 1, reason: :zeros_and_capitals("1a") },
    Miss { code: "St. Ann's", rows: 1, reason: :punctuation("St Anns") },
    Miss { code: "--", rows: 1, reason: :absent },
  ]
}

test "a missing code isn't offered as what another code nearly matched" {
  expect misses(split(["NA"]), split(["N/A"]), codes.strictest)[0].reason == :absent
}

test "a difference that's already ignored isn't blamed" {
  expect misses(split(["01A"]), split(["1a"]), Leniency { ignores_zeros: true })[0].reason
    == :capitals("1a")
}

fn reason_for(code: Str, others: Str, leniency: Leniency = codes.strictest) -> Reason {
  misses(split([code]), split(others.split_text(" / ")), leniency)[0].reason
}

test "a code that needs punctuation and another box may be a spelling, until one is ticked" {
  expect reason_for("00-12-B", "12B") == :spelling("12B")
  expect reason_for("a#1|2", "A1|2") == :spelling("A1 · 2")
  expect reason_for("00-12-B", "12B", leniency: Leniency { ignores_zeros: true })
    == :punctuation("12B")
  no_punctuation = Leniency { ignores_punctuation: true }
  expect reason_for("00-12-B", "12B", leniency: no_punctuation) == :zeros("12B")
  expect reason_for("00-12-B", "12b", leniency: no_punctuation) == :zeros_and_capitals("12b")
}

test "a code that's near several is blamed on one box if it can be, and punctuation is the last" {
  expect reason_for("01A", "0-1A / 1a / 01a / 1A") == :zeros("1A")
  expect reason_for("01A", "0-1A / 1a / 01a") == :capitals("01a")
  expect reason_for("01A", "1-a / 1a / 0-1A") == :punctuation("0-1A")
}

test "repeats leave out blanks, and codes that match once or never" {
  expect repeats(
    split(["a", "a", "b", "c", "", "z", "z"]),
    split(["a", "b", "b", "b", "c", "", ""]),
    codes.strictest,
  ) == [Repeat { code: "b", left: 1, right: 3 }, Repeat { code: "a", left: 2, right: 1 }]
}

test "a code of several parts is only a near miss if one row is near it in every part" {
  found = misses(
    split(["a|01", "B|2", "A|01", "c.|3", "--|4.", "--|5", "a|02", "z|1", "1|a"]),
    split(["a|1", "b|2", "c|3", "--|4", "..|5"]),
    codes.strictest,
  )
  expect found.map(miss => (miss.code, miss.reason)) == [
    ("a · 01", :zeros("a · 1")),
    ("B · 2", :capitals("b · 2")),
    ("A · 01", :zeros_and_capitals("a · 1")),
    ("c. · 3", :punctuation("c · 3")),
    ("-- · 4.", :punctuation("-- · 4")),
    ("-- · 5", :never_together),
    ("a · 02", :absent),
    ("z · 1", :absent),
    ("1 · a", :absent),
  ]
}

test "a near miss is named even if its parts are also there apart" {
  expect misses(split(["a|01"]), split(["a|1", "b|01"]), codes.strictest)[0].reason
    == :zeros("a · 1")
}

test "parts are looked for with the hop's settings, and in rows that have a blank" {
  expect misses(split(["a|02"]), split(["a|N/A", "|2"]), Leniency { ignores_zeros: true })
    == [Miss { code: "a · 02", rows: 1, reason: :never_together }]
}

test "a blank or a missing code in any part is counted on one line" {
  rows = split(["a|", "|1", "a|N/A", "-|-"])
  expect misses(rows, rows, codes.loosest).map(miss => (miss.rows, miss.reason)) == [(4, :no_code)]
}

test "codes that repeat are shown whole, and those that only look alike are kept apart" {
  left = split(["a · b|c", "a| b · c "])
  expect repeats(left, left + left, codes.strictest)
    == List.filled(2, Repeat { code: "a · b · c", left: 1, right: 2 })
}
