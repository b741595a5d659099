// A code's parts are written with a bar between them.
fn written(code: Str) -> Written {
  Written { cells: code.split('|').list().map(cell => Frozen.of(Text(cell))) }
}

fn split(rows: [Str]) -> Side {
  List.filled_by(written(rows[0]).cells.size, at => {
    Part(rows.map(row => written(row).cells[at].value), List.filled_by(rows.size, row => some(row)))
  })
}

test "each code that fails to match is given its reason, with the costliest first" {
  found = misses(
    split(["x", "007", " ", "OAK", "", "01A", "St. Ann's", "ok", "-", "--"]),
    split(["7", "Oak", "", "1a", "St Anns", "ok"]),
    codes.strictest,
  )
  expect found == [
    Miss { code: written(""), rows: 3, reason: :no_code },
    Miss { code: written("x"), rows: 1, reason: :absent },
    Miss { code: written("007"), rows: 1, reason: :zeros(written("7")) },
    Miss { code: written("OAK"), rows: 1, reason: :capitals(written("Oak")) },
    Miss { code: written("01A"), rows: 1, reason: :zeros_and_capitals(written("1a")) },
    Miss { code: written("St. Ann's"), rows: 1, reason: :punctuation(written("St Anns")) },
    Miss { code: written("--"), rows: 1, reason: :absent },
  ]
}

test "a missing code isn't offered as what another code nearly matched" {
  expect misses(split(["NA"]), split(["N/A"]), codes.strictest)[0].reason == :absent
}

test "a difference that's already ignored isn't blamed" {
  expect misses(split(["01A"]), split(["1a"]), Leniency { ignores_zeros: true })[0].reason
    == :capitals(written("1a"))
}

fn reason_for(code: Str, others: Str, leniency: Leniency = codes.strictest) -> Reason {
  misses(split([code]), split(others.split_text(" / ")), leniency)[0].reason
}

test "a code that needs punctuation and another box may be a spelling, until one is ticked" {
  expect reason_for("00-12-B", "12B") == :spelling(written("12B"))
  expect reason_for("a#1|2", "A1|2") == :spelling(written("A1|2"))
  expect reason_for("00-12-B", "12B", leniency: Leniency { ignores_zeros: true })
    == :punctuation(written("12B"))
  no_punctuation = Leniency { ignores_punctuation: true }
  expect reason_for("00-12-B", "12B", leniency: no_punctuation) == :zeros(written("12B"))
  expect reason_for("00-12-B", "12b", leniency: no_punctuation)
    == :zeros_and_capitals(written("12b"))
}

test "a code that's near several is blamed on one box if it can be, and punctuation is the last" {
  expect reason_for("01A", "0-1A / 1a / 01a / 1A") == :zeros(written("1A"))
  expect reason_for("01A", "0-1A / 1a / 01a") == :capitals(written("01a"))
  expect reason_for("01A", "1-a / 1a / 0-1A") == :punctuation(written("0-1A"))
}

test "repeats leave out blanks, and codes that match once or never" {
  expect repeats(
    split(["a", "a", "b", "c", "", "z", "z"]),
    split(["a", "b", "b", "b", "c", "", ""]),
    codes.strictest,
  )
    == [
      Repeat { code: written("b"), left: 1, right: 3 },
      Repeat { code: written("a"), left: 2, right: 1 },
    ]
}

test "a code of several parts is only a near miss if one row is near it in every part" {
  found = misses(
    split(["a|01", "B|2", "A|01", "c.|3", "--|4.", "--|5", "a|02", "z|1", "1|a"]),
    split(["a|1", "b|2", "c|3", "--|4", "..|5"]),
    codes.strictest,
  )
  expect found.map(miss => (miss.code.shown(), miss.reason)) == [
    ("a · 01", :zeros(written("a|1"))),
    ("B · 2", :capitals(written("b|2"))),
    ("A · 01", :zeros_and_capitals(written("a|1"))),
    ("c. · 3", :punctuation(written("c|3"))),
    ("-- · 4.", :punctuation(written("--|4"))),
    ("-- · 5", :never_together),
    ("a · 02", :absent),
    ("z · 1", :absent),
    ("1 · a", :absent),
  ]
}

test "a near miss is named even if its parts are also there apart" {
  expect misses(split(["a|01"]), split(["a|1", "b|01"]), codes.strictest)[0].reason
    == :zeros(written("a|1"))
}

test "parts are looked for with the hop's settings, and in rows that have a blank" {
  expect misses(split(["a|02"]), split(["a|N/A", "|2"]), Leniency { ignores_zeros: true })
    == [Miss { code: written("a|02"), rows: 1, reason: :never_together }]
}

test "a blank or a missing code in any part is counted on one line" {
  rows = split(["a|", "|1", "a|N/A", "-|-"])
  expect misses(rows, rows, codes.loosest).map(miss => (miss.rows, miss.reason)) == [(4, :no_code)]
}

test "codes that repeat are shown whole, and those that only look alike are kept apart" {
  rows: List<Str> = ["a · b|c", "a| b · c "]
  found = repeats(split(rows), split(rows + rows), codes.strictest)
  expect found.map(it => (it.code.shown(), it.left, it.right))
    == List.filled(2, ("a · b · c", 1, 2))
}
