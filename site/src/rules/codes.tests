import ./leniency { just_capitals, just_punctuation, just_zeros, strictest }

test "a blank has no code, however lenient the matching is" (leniency: Leniency) {
  expect code_of(
    each("", " ", "\t", "\u{a0}", "\u{3000} ", "\u{feff}", "\u{200b} \u{ad}"),
    leniency,
  ) is none
}

const spaces: List<Text> = ["", " ", "\t ", "\u{a0}", "\u{3000}"]

test "a missing code has none, in any capitals and with any spaces around it" (
  capitals: [Bool; 4],
  around: (u8, u8),
  leniency: Leniency,
) {
  for missing in ["n/a", "#n/a", "null", "-"] {
    var cell = spaces[Int(around.0) % spaces.size]
    for at, is_upper in capitals[..missing.size] {
      letter = missing[at..at + 1]
      cell.add(if is_upper { letter.upper_ascii() } else { Text(letter) })
    }

    expect code_of(cell + spaces[Int(around.1) % spaces.size], leniency) is none
  }
}

test "a cell that's only like a missing code is a code" (leniency: Leniency) {
  expect code_of(
    each("NA", "None", "0", "--", "-1", "0-", "–", "N / A", "N/A 2", "#NULL", "nulls"),
    leniency,
  ) is not none
}

test "spaces around a code are dropped, and those inside it are kept" {
  expect code_of(" AB 12\u{a0}", strictest) == "AB 12"
}

test "leading zeros are kept unless they're ignored" {
  expect code_of("007", strictest) == "007"
  expect code_of("007A", just_capitals) == "007a"
  expect code_of("007A", just_zeros) == "7A"
}

test "ignoring zeros drops only those that lead" {
  expect code_of("000", just_zeros) == "0"
  expect code_of("0100", just_zeros) == "100"
  expect code_of("0.5", just_zeros) == "0.5"
  expect code_of("A007", just_zeros) == "A007"
  expect code_of("0é", just_zeros) == "0é"
}

test "capitals are kept unless they're ignored" {
  expect code_of("ÉCOLE", just_zeros) == "ÉCOLE"
  expect code_of("ÉCOLE", just_capitals) == "école"
}

test "ignoring punctuation drops spaces and eight marks, wherever they stand" {
  mark = each(" ", "\t", "\n", "\u{a0}", ".", ",", "-", "_", "/", "'", "’", "#")
  expect code_of("{mark}0A{mark}{mark}é{mark}", just_punctuation) == "0Aé"
  expect code_of("0A{mark}é", each(strictest, just_zeros)) == "0A{mark}é"
}

test "every other character still counts" {
  for number in 0..0x3100 {
    letter = Char(number)
    if letter.is_space() or ".,-_/'’#".contains("{letter}") { continue }
    expect code_of("A{letter}-1", just_punctuation) == "A{letter}1"
  }
}

test "punctuation is left out before leading zeros are" {
  both = Leniency { ..just_punctuation, ignores_zeros: true }
  expect code_of("00-12-B", just_punctuation) == "0012B"
  expect code_of(each("00-12-B", "#012B", "0.0 12B"), both) == "12B"
  expect code_of("0-0", both) == "0"
}

test "a code keeps its punctuation if nothing else of it can be seen" (leniency: Leniency) {
  cell = each("--", "...", "#", "- -", "-\u{200b}")
  expect code_of(" {cell} ", leniency) == cell
}

test "a code doesn't go missing by losing its punctuation" {
  expect code_of("#NULL", just_punctuation) == "NULL" and code_of("N / A", just_punctuation) == "NA"
}

// The proofs rely on this, as `folding_keeps_digits` and `folding_keeps_punctuation`.
test "ignoring capitals neither changes nor makes a digit, punctuation or an invisible character" {
  var tried = 0
  for number in 0..=0x10_ffff {
    letter = Char.of(number) else continue
    folded = unicode.fold_char(letter)
    if letter.is_digit() or folded.is_digit() { expect folded == letter }
    expect is_punctuation(folded) == is_punctuation(letter)
    expect unicode.is_default_ignorable(folded) == unicode.is_default_ignorable(letter)
    tried += 1
  }

  expect tried == 1_112_064
}
