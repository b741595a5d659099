// How a cell becomes the code that it's matched by.
import unicode
import unicode/forms
import ./leniency { Leniency, loosest }

part proofs/codes

// Text that's copied from a web page can hold characters with no shape, such as a zero-width space.
pub fn is_blank(cell: Str) -> Bool {
  claim result == not can_be_seen(unicode.trim(cell))

  trimmed = unicode.trim(cell)
  trimmed.is_empty()
    or trimmed.chars.all(letter => letter.is_space() or unicode.is_default_ignorable(letter))
}

const missing_codes: List<Text> = ["N/A", "#N/A", "NULL", "-"]

// A missing code is only like a blank in matching, and in guessing what a column holds. Anywhere
// else it's a cell like any other.
pub fn has_code(cell: Str) -> Bool {
  claim result == not (is_blank(cell) or says_missing(unicode.trim(cell)))

  written = unicode.trim(cell)
  not is_blank(cell) and not missing_codes.any(missing => written.equals_no_case_ascii(missing))
}

// This is none for a blank or a missing code, which is how it's kept from matching another.
pub fn code_of(cell: Str, leniency: Leniency) -> Text? {
  spec written = unicode.trim(cell)
  claim (result is not none) == has_code(cell)
  claim if result is some(code)
      and not leniency.ignores_zeros
      and not leniency.ignores_punctuation {
    if leniency.ignores_case { code == unicode.fold_simple(written) } else { code == written }
  }

  claim if result is some(code) { code == as_compared(written, leniency) }

  if not has_code(cell) { return none }
  trimmed = unicode.trim(cell)
  bare = if leniency.ignores_punctuation { without_punctuation(trimmed) } else { trimmed }
  kept = if leniency.ignores_zeros { without_leading_zeros(bare) } else { bare }
  if leniency.ignores_case { unicode.fold_simple(kept) } else { kept }
}

// A code such as "--" keeps its punctuation, or it would be left blank and match "..." too.
fn without_punctuation(code: Str) -> Text {
  claim result == unpunctuated(code)

  var kept = ""
  for letter in code.chars {
    invariant utf8_chars(kept) + counted(_rest) == counted(code)

    if not is_punctuation(letter) { kept.push_char(letter) }
  }

  prove utf8_chars(kept) == counted(code)
  proof unicode.utf8_round_trips_text(kept)
  if is_visible(kept) { kept } else { code }
}

fn is_visible(text: Str) -> Bool {
  claim result == has_visible(utf8_chars(text))

  for letter in text.chars {
    if not unicode.is_default_ignorable(letter) { return true }
  }

  false
}

fn is_punctuation(letter: Char) -> Bool {
  claim result == is_left_out(Int(letter))

  letter.is_space() or letter is '.' | ',' | '-' | '_' | '/' | '\'' | '’' | '#'
}

// A zero only leads if a digit follows it, so "0" and "0.5" have none.
pub fn has_leading_zero(code: Str) -> Bool {
  claim result == is_padded(code)

  code.size >= 2 and code[0] == '0' and code[1].is_digit()
}

fn without_leading_zeros(code: Str) -> Str {
  // Nothing but zeros is dropped, and "000" doesn't become a blank.
  claim code.ends_with(result)
  claim every at in 0..code.size - result.size { code[at] == '0' }
  claim result.is_empty() == code.is_empty()
  claim result == unpadded(code)

  var start = 0
  while has_leading_zero(code[start..]) { start += 1 }
  code[start..]
}

// The rule for when two cells match.
pub spec fn are_same_code(a: Str, b: Str, leniency: Leniency) -> Bool {
  has_code(a)
    and has_code(b)
    and as_compared(unicode.trim(a), leniency) == as_compared(unicode.trim(b), leniency)
}

pub spec fn is_code_of(code: Str, cell: Str, leniency: Leniency) -> Bool {
  has_code(cell) and code == as_compared(unicode.trim(cell), leniency)
}

spec fn as_compared(written: [u8], leniency: Leniency) -> [u8] {
  bare = if leniency.ignores_punctuation { unpunctuated(written) } else { written }
  kept = if leniency.ignores_zeros { unpadded(bare) } else { bare }
  if leniency.ignores_case { unicode.folded(kept) } else { kept }
}

spec fn unpunctuated(code: [u8]) -> [u8] {
  if has_visible(counted(code)) { unicode.utf8_of_chars(counted(code)) } else { code }
}

// The characters that still count when punctuation is ignored.
spec fn counted(code: [u8]) -> [Int] { utf8_chars(code).filter(point => not is_left_out(point)) }

spec fn is_left_out(point: Int) -> Bool {
  Char.of(point) is some(letter)
    and (letter.is_space() or letter is '.' | ',' | '-' | '_' | '/' | '\'' | '’' | '#')
}

spec fn has_visible(points: [Int]) -> Bool { points.any(point => not is_invisible(point)) }

spec fn is_invisible(point: Int) -> Bool { unicode.is_default_ignorable_spec(point) }

spec fn is_padded(code: [u8]) -> Bool { code is ['0', '0'..='9', ..] }

spec fn unpadded(code: [u8]) -> [u8] {
  if is_padded(code) { unpadded(code[1..]) } else { code }
}

// Whatever the rule is, these are the matches that she could accept. Neither cell looks blank or
// says that its code is missing, and overlooking one kind of difference doesn't let another kind
// through.
pub spec fn is_acceptable(a: Str, b: Str, leniency: Leniency) -> Bool {
  (first, second) = (unicode.trim(a), unicode.trim(b))
  not first.is_empty()
    and not second.is_empty()
    and can_be_seen(first)
    and can_be_seen(second)
    and not says_missing(first)
    and not says_missing(second)
    and if leniency.ignores_punctuation {
      are_alike(unpunctuated(first), unpunctuated(second), leniency)
    } else {
      are_alike(first, second, leniency)
    }
}

spec fn are_alike(first: [u8], second: [u8], leniency: Leniency) -> Bool {
  match (leniency.ignores_zeros, leniency.ignores_case) {
    (false, false) => first == second
    (true, false) => after_zeros(first) == after_zeros(second)
    (false, true) => unicode.folded(first) == unicode.folded(second)
      and if folding_keeps_digits() { zero_count(first) == zero_count(second) }
    (true, true) => if folding_keeps_digits() {
      unicode.folded(after_zeros(first)) == unicode.folded(after_zeros(second))
    }
  }
}

spec fn can_be_seen(written: Str) -> Bool {
  any letter in written.chars {
    not letter.is_space() and not unicode.is_default_ignorable(letter)
  }
}

spec fn says_missing(written: [u8]) -> Bool {
  written is ['N' | 'n', '/', 'A' | 'a']
    or written is ['#', 'N' | 'n', '/', 'A' | 'a']
    or written is ['N' | 'n', 'U' | 'u', 'L' | 'l', 'L' | 'l']
    or written is ['-']
}

spec fn zero_count(code: [u8]) -> Int {
  claim 0 <= result <= code.size

  if code is ['0', ..] { 1 + zero_count(code[1..]) } else { 0 }
}

spec fn after_zeros(code: [u8]) -> [u8] {
  if code is ['0', ..] { after_zeros(code[1..]) } else { code }
}

// The prover can't search Unicode's tables for this, so a test tries every character.
pub spec fn folding_keeps_digits() -> Bool {
  every letter: Char {
    if letter.is_digit() or unicode.fold_char(letter).is_digit() {
      unicode.fold_char(letter) == letter
    }
  }
}

// Nor for this, which the same test tries.
pub spec fn folding_keeps_punctuation() -> Bool {
  every letter: Char {
    folded = Int(unicode.fold_char(letter))
    is_left_out(folded) == is_left_out(Int(letter))
      and is_invisible(folded) == is_invisible(Int(letter))
  }
}

pub proof fn same_codes_are_acceptable(a: Str, b: Str, leniency: Leniency) {
  about is_acceptable(a, b, leniency)
  claim if are_same_code(a, b, leniency) { is_acceptable(a, b, leniency) }

  (first, second) = (unicode.trim(a), unicode.trim(b))
  if leniency.ignores_punctuation {
    unpunctuated_is_text(first)
    unpunctuated_is_text(second)
    equal_codes_are_alike(unpunctuated(first), unpunctuated(second), leniency)
  } else {
    // The same reasoning holds of the cells as they're written.
    equal_codes_are_alike(first, second, leniency)
  }
}

// Ticking the box never parts two cells that matched.
pub proof fn punctuation_parts_no_codes(a: Str, b: Str, leniency: Leniency) {
  require not leniency.ignores_case or (folding_keeps_digits() and folding_keeps_punctuation())
  claim if are_same_code(a, b, leniency) {
    are_same_code(a, b, Leniency { ..leniency, ignores_punctuation: true })
  }

  // Each cell's new code follows from its old one, which the two share.
  if not leniency.ignores_punctuation {
    punctuation_can_go_last(unicode.trim(a), leniency)
    punctuation_can_go_last(unicode.trim(b), leniency)
  }
}

// Links are sought with the loosest matching, so that has to find whatever any hop would.
pub proof fn loosest_misses_nothing(a: Str, b: Str, leniency: Leniency) {
  require are_same_code(a, b, leniency)
  require not leniency.ignores_case or (folding_keeps_digits() and folding_keeps_punctuation())
  claim are_same_code(a, b, loosest)

  punctuation_parts_no_codes(a, b, leniency)
  unpunctuated_is_text(unicode.trim(a))
  unpunctuated_is_text(unicode.trim(b))
  if folding_keeps_digits() {
    folding_keeps_zeros(unpunctuated(unicode.trim(a)))
    folding_keeps_zeros(unpunctuated(unicode.trim(b)))
  }
}
