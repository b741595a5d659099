const no_zeros = Leniency { ignores_zeros: true }
const no_case = Leniency { ignores_case: true }

test "a blank has no code, however lenient the matching is" (leniency: Leniency) {
  expect code_of(each("", " ", "\t", "\u{a0}", "\u{3000} ", "\u{feff}"), leniency) is none
}

test "spaces around a code are dropped, and those inside it are kept" {
  expect code_of(" AB 12\u{a0}", strictest) == "AB 12"
}

test "leading zeros are kept unless they're ignored" {
  expect code_of("007", strictest) == "007"
  expect code_of("007A", no_case) == "007a"
  expect code_of("007A", no_zeros) == "7A"
}

test "ignoring zeros drops only those that lead" {
  expect code_of("000", no_zeros) == "0"
  expect code_of("0100", no_zeros) == "100"
  expect code_of("0.5", no_zeros) == "0.5"
  expect code_of("A007", no_zeros) == "A007"
  expect code_of("0é", no_zeros) == "0é"
}

test "capitals are kept unless they're ignored" {
  expect code_of("ÉCOLE", no_zeros) == "ÉCOLE"
  expect code_of("ÉCOLE", no_case) == "école"
}
