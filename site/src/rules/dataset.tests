fn kind_of(name: Str, cells: List<Text>) -> Kind { Column(name, name, cells).kind }

test "numbers are amounts, unless they look like codes or rates" {
  expect kind_of("pupils", ["120", "", "1,300", "n/a"]) == :amount
  expect kind_of("number of pupils", ["120"]) == :amount
  expect kind_of("area", ["120", "012"]) == :label
  expect kind_of("area", ["120", "130", "\u{a0}012"]) == :label
  expect kind_of("schoolID", ["120"]) == :label
  expect kind_of("passed", ["61%"]) == :rate
  expect kind_of("Median income", ["31000"]) == :rate
  expect kind_of("notes", ["", " "]) == :label
  expect kind_of("pupils", ["120", "NA"]) == :label
}

const fillings: List<Text> = ["1,200", "950", "12.50", "61%", "007", "Oak", "NA", ""]
const gaps: List<Text> = ["", " ", "N/A", "n/a", "#N/A", "null", " NULL\u{a0}", "-"]

test "no number of blanks or missing codes changes what a column is taken for" (
  filled: List<u8>,
  missing: List<u8>,
) {
  name = each("grant", "pass rate", "ward")
  cells = filled.first_items(4).map(n => fillings[Int(n) % fillings.size])
  expect kind_of(name, missing.map(n => gaps[Int(n) % gaps.size]) + cells) == kind_of(name, cells)
}

test "a short row is filled with blanks" {
  made = Dataset("t", "T", "", ["code", "cost"], [["007"], ["8", "1.25"]])
  expect made.columns.map(column => column.cells) == [["007", "8"], ["", "1.25"]]
  expect made.columns[1].values == [none, 1.25] and made.columns[1].places == 2
}

expect words_of("Bus_stop (schoolID)") == ["bus", "stop", "school", "id"]
