// The lemmas for codes.stet. Leaving out punctuation, dropping zeros and changing case don't get in
// each other's way.
part of codes

proof fn unpunctuated_is_text(code: Str) {
  claim is_utf8(unpunctuated(code))
  claim is_utf8(unicode.utf8_of_chars(counted(code)))
  claim utf8_chars(unicode.utf8_of_chars(counted(code))) == counted(code)

  unicode.utf8_decodes_to_scalars(code)
  unicode.utf8_round_trips_chars(counted(code))
}

proof fn equal_codes_are_alike(first: Str, second: Str, leniency: Leniency) {
  spec minded = Leniency { ..leniency, ignores_punctuation: false }
  claim if as_compared(first, minded) == as_compared(second, minded) {
    are_alike(first, second, leniency)
  }

  if folding_keeps_digits() {
    folding_keeps_zeros(first)
    folding_keeps_zeros(second)
  }
}

// A cell's code with the box ticked follows from its code without, so equal codes stay equal.
proof fn punctuation_can_go_last(code: Str, leniency: Leniency) {
  require not leniency.ignores_punctuation
  require not leniency.ignores_case or (folding_keeps_digits() and folding_keeps_punctuation())

  spec bare = unpunctuated(as_compared(code, leniency))
  claim as_compared(code, Leniency { ..leniency, ignores_punctuation: true })
    == if leniency.ignores_zeros { unpadded(bare) } else { bare }

  unpunctuated_is_text(code)
  if leniency.ignores_case {
    folding_ignores_punctuation(code)
    folding_keeps_zeros(code)
    folding_keeps_zeros(unpunctuated(code))
    folding_maps_points(code)
    padding_stays_in_front(unicode.folded(code))
  } else {
    padding_stays_in_front(code)
  }
}

proof fn padding_stays_in_front(code: Str) {
  claim unpadded(unpunctuated(unpadded(code))) == unpadded(unpunctuated(code))

  if is_padded(code) {
    digit_stays_in_front(code)
    digit_stays_in_front(code[1..])
    padding_stays_in_front(code[1..])
  }
}

proof fn digit_stays_in_front(code: Str) {
  require code.bytes is ['0'..='9', ..]
  claim unpunctuated(code) == unicode.utf8_of_chars(counted(code))
  claim unpunctuated(code) == [code[0]] + unicode.utf8_of_chars(counted(code[1..]))

  prove counted(code) == [Int(code[0])] + counted(code[1..])
  prove not is_invisible(counted(code)[0])
}

proof fn folding_keeps_zeros(code: Str) {
  require folding_keeps_digits()
  claim zero_count(unicode.folded(code)) == zero_count(code)
  claim after_zeros(unicode.folded(code)) == unicode.folded(after_zeros(code))
  claim unpadded(unicode.folded(code)) == unicode.folded(unpadded(code))

  folding_keeps_first_digit(code)
  if code.bytes is ['0', ..] {
    prove unicode.folded(code) == "0" + unicode.folded(code[1..])
    folding_keeps_first_digit(code[1..])
    folding_keeps_zeros(code[1..])
  }
}

proof fn folding_keeps_first_digit(code: Str) {
  require folding_keeps_digits()

  spec lowered = unicode.folded(code)
  claim lowered.is_empty() == code.is_empty()
  claim if not code.is_empty() and (code[0].is_digit() or lowered[0].is_digit()) {
    lowered[0] == code[0]
  }
}

proof fn folding_ignores_punctuation(code: Str) {
  require folding_keeps_punctuation()
  claim unpunctuated(unicode.folded(code)) == unicode.folded(unpunctuated(code))

  unpunctuated_is_text(code)
  folding_maps_points(code)
  folding_maps_points(unicode.utf8_of_chars(counted(code)))
  folding_keeps_what_counts(utf8_chars(code))
  folding_keeps_what_counts(counted(code))
  unicode.utf8_round_trips_text(unicode.folded(unicode.utf8_of_chars(counted(code))))
}

proof fn folding_keeps_what_counts(points: [Int]) {
  require folding_keeps_punctuation(), every point in points { unicode.is_scalar_value(point) }

  spec lowered = forms.apply_mapping(:fold, points)
  claim lowered.filter(point => not is_left_out(point))
    == forms.apply_mapping(:fold, points.filter(point => not is_left_out(point)))
  claim has_visible(lowered) == has_visible(points)

  if points.size > 0 {
    spec first = Int(unicode.fold_char(Char(points[0])))
    folding_maps_a_letter(Char(points[0]))
    prove lowered
      == forms.apply_mapping(:fold, [points[0]]) + forms.apply_mapping(:fold, points[1..])
    prove lowered == [first] + forms.apply_mapping(:fold, points[1..])
    prove is_left_out(first) == is_left_out(points[0])
      and is_invisible(first) == is_invisible(points[0])
    folding_keeps_what_counts(points[1..])
  }
}

proof fn folding_maps_points(code: Str) {
  claim is_utf8(unicode.folded(code))
  claim utf8_chars(unicode.folded(code)) == forms.apply_mapping(:fold, utf8_chars(code))

  forms.mapping_matches_utf8(:fold, code)
}

proof fn folding_maps_a_letter(letter: Char) {
  claim forms.apply_mapping(:fold, [Int(letter)]) == [Int(unicode.fold_char(letter))]

  spec alone = utf8_of(Int(letter))
  utf8_one(Int(letter))
  folding_maps_points(alone)
}
