// Numbers as they're written in a table, and as the page shows them.
import unicode

// A float holds this many digits exactly. A longer number is nearly always a code.
pub const max_digits = 15
const max_places = 4
const currency_signs: List<Text> = ["$", "£", "€"]

pub data Number { value: F64, places: Int }

// Reads such cells as "-3", "1,204.50", "$12" and "45%".
pub fn read_number(cell: Str) -> Number? {
  written = cell.trim().trim_suffix("%")
  var unsigned = written.trim_prefix("-")
  for sign in currency_signs { unsigned = unsigned.trim_prefix(sign) }
  (grouped, decimals) = unsigned.cut('.')
  whole = try without_commas(grouped)
  fraction = decimals else ""
  if not is_digits(whole + fraction) or whole.size > max_digits { return none }
  size = try "0{whole}.{fraction}0".to_float()
  Number {
    value: if written.starts_with("-") { -size } else { size },
    places: min(fraction.size, max_places),
  }
}

// Also reads such cells as "1,5", "+1" and "81 %". That's enough to tell a number from a code, but
// the value may have lost its sign, so it mustn't be added up.
pub fn read_roughly(cell: Str) -> Number? {
  bare = unicode.trim_where(cell, letter => not unicode.is_word_char(letter) and letter != '.')
  read_number(cell) else read_number(bare) else read_number(bare.replace(",", "."))
}

// A comma has to set off thousands, since "1,5" and "0,125" may have a decimal comma.
fn without_commas(whole: Str) -> Text? {
  digits = whole.replace(",", "")
  is_grouped = digits.with_commas() == whole and not whole.starts_with("0")
  if digits == whole or is_grouped { digits } else { none }
}

fn is_digits(text: Str) -> Bool {
  not text.is_empty() and text.bytes.all(byte => byte.is_digit())
}

// A value that rounds to zero has no sign.
pub fn show_number(value: F64, places: Int) -> Text {
  size = value.abs().to_fixed(places).with_commas()
  if value < 0.0 and size.bytes.any(byte => byte is '1'..='9') { "-{size}" } else { size }
}
