test "numbers are read as people write them" {
  expect read_number("1,204.50") == Number { value: 1204.5, places: 2 }
  expect read_number(" -$12 ") == Number { value: -12.0, places: 0 }
  expect read_number("45%") == Number { value: 45.0, places: 0 }
  expect read_number(".5") == Number { value: 0.5, places: 1 }
}

test "anything that could be misread isn't a number" {
  expect read_number(
    each(
      "",
      "-",
      ".",
      "1,5",
      "12,34,567",
      "1.2.3",
      "1e5",
      "NaN",
      "--1",
      "2026-01",
      "1234567890123456",
    )
  ) is none
}

test "a comma is only read past where it would be written in that number" {
  cell = "{each("", "0", "00", "01", "1", "10", "100", "1000")},{each("5", "50", "000", "025", "125", "1250", "125,000")}"
  value = cell.replace(",", "").to_int() else panic("the rest is digits")
  expect read_number(cell)?.value
    == if value.with_commas() == cell { some(F64(value)) } else { none }
}

expect show_number(-1234.5, 2) == "-1,234.50"

expect show_number(0.3 - 0.1 - 0.2, 2) == "0.00"

test "a number is shown with a minus just when it's below zero as shown" (millionths: i16) {
  shown = show_number(F64(millionths) / 1_000_000.0, each(0..=4))
  expect shown.starts_with("-") == (millionths < 0 and shown.bytes.any(byte => byte is '1'..='9'))
}
