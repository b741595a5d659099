// How a cell becomes the code that it's matched by.
import json { Json }
import unicode

// The differences between two codes that the reader has chosen to overlook.
pub data Leniency { ignores_zeros: Bool = false, ignores_case: Bool = false }
pub Leniency is Json

pub const strictest = Leniency {}
pub const loosest = Leniency { ignores_zeros: true, ignores_case: true }

// A blank cell has no code, which is how it's kept from matching another blank.
pub fn code_of(cell: Str, leniency: Leniency) -> Text? {
  spec written = unicode.trim(cell)
  claim (result is none) == written.is_empty()
  claim if result is some(code) and not leniency.ignores_zeros {
    if leniency.ignores_case { code == unicode.fold_simple(written) } else { code == written }
  }

  trimmed = unicode.trim(cell)
  if trimmed.is_empty() { return none }
  kept = if leniency.ignores_zeros { without_leading_zeros(trimmed) } else { trimmed }
  if leniency.ignores_case { unicode.fold_simple(kept) } else { kept }
}

// A zero only leads if a digit follows it, so "0" and "0.5" have none.
pub fn has_leading_zero(code: Str) -> Bool {
  code.size >= 2 and code[0] == '0' and code[1].is_digit()
}

fn without_leading_zeros(code: Str) -> Str {
  // Nothing but zeros is dropped, and "000" doesn't become a blank.
  claim code.ends_with(result)
  claim every at in 0..code.size - result.size { code[at] == '0' }
  claim result.is_empty() == code.is_empty()

  var start = 0
  while has_leading_zero(code[start..]) { start += 1 }
  code[start..]
}
