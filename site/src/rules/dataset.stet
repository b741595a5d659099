// A table. Its cells stay as the text that they were given in, so no zero is ever lost in reading.
import unicode
import ./codes { code_of, has_code, has_leading_zero, is_code_of }
import ./leniency { loosest, zeros_and_case }
import ./numbers { Number, read_number, read_roughly }

// Amounts can be added up. Rates, such as percentages and medians, can only be compared.
pub type Kind = label | amount | rate

pub type Column {
  // `name` may be partly made up, so only `given_name` says what the column holds.
  pub readonly name: Text,
  pub readonly given_name: Text,
  pub readonly cells: List<Text>,
  pub readonly kind: Kind,
  // What each cell is worth, and the most decimal places that any has.
  pub readonly values: List<F64?>,
  pub readonly places: Int,
  // Every code in the column under the loosest matching, for finding the columns that it overlaps.
  pub readonly loose_codes: Set<Text>,
  // Those of them that another column is unlikely to have by chance.
  pub readonly distinctive_codes: Set<Text>,
}
  claim @values.size == @cells.size
  claim every at, cell in @cells { identical(@values[at], read_number(cell)?.value) }
  // No cell's code is left out, and none is made up.
  claim every cell in @cells {
    not has_code(cell) or any code in @loose_codes { is_code_of(code, cell, loosest) }
  }

  claim every code in @loose_codes {
    any cell in @cells { is_code_of(code, cell, loosest) }
  }

  claim every code in @distinctive_codes {
    any cell in @cells {
      is_code_of(code, cell, loosest) and not is_small_number(cell)
    }
  }

  // A column isn't taken for numbers, to be added up or left unprotected, if that would lose a
  // digit.
  claim @kind == :label or every cell in @cells { not would_lose_digits(unicode.trim(cell)) }

// Punctuation counts here, or 12.50 would pass for 1250.
pub spec fn is_small_number(cell: Str) -> Bool {
  code_of(cell, zeros_and_case) is some(code)
    and read_roughly(code) is some(number)
    and number.value < 1000.0
}

// A spreadsheet drops the zeros before a number, and keeps only fifteen of its digits.
spec fn would_lose_digits(code: Str) -> Bool {
  has_leading_zero(code) or (code.size > 15 and every byte in code.bytes { byte.is_digit() })
}

pub type Dataset {
  pub readonly id: Text,
  pub readonly name: Text,
  pub readonly about: Text,
  pub readonly row_count: Size,
  pub readonly columns: List<Column>,
}
  claim not @columns.is_empty()
  claim every column in @columns { column.cells.size == @row_count }

// Trails and maps hold many references to the same few tables.
pub type Shared = Frozen<Dataset>

// A row that's too short is filled with blanks.
pub fn Dataset.new(id: Str, name: Str, about: Str, header: [Text], rows: [List<Text>]) -> Dataset {
  require not header.is_empty()
  claim result.id == id and result.row_count == rows.size and result.columns.size == header.size
  claim every at, column in result.columns {
    column.given_name == header[at] and holds_cells(column, rows, at)
  }

  // A column is shown under the name that she gave it, unless that's blank or an earlier column is
  // already shown under it.
  claim every at, column in result.columns {
    column.name == header[at]
      or header[at].is_empty()
      or any earlier in 0..at { result.columns[earlier].name == header[at] }
  }

  titles = distinct_names(header)
  var columns = List<Column>()
  for at, title in titles {
    invariant columns.size == at and every done, column in columns { column.name == titles[done] }

    columns.push(Column(title, header[at], rows.map(row => row.get(at) else "")))
  }

  Dataset { id, name, about, row_count: rows.size, columns }
}

spec fn holds_cells(column: Column, rows: [List<Text>], at: Int) -> Bool {
  column.cells.size == rows.size
    and every position, row in rows { column.cells[position] == (row.get(at) else "") }
}

fn Column.new(name: Str, given_name: Str, take cells: List<Text>) -> Column {
  claim result.name == name and result.given_name == given_name and result.cells == cells

  parsed = cells.map(cell => read_number(cell))
  Column {
    name,
    given_name,
    kind: guess_kind(given_name, cells, parsed),
    values: parsed.map(number => number?.value),
    places: parsed.filter_map(number => number?.places).max() else 0,
    loose_codes: loose_codes_of(cells),
    distinctive_codes: loose_codes_of(cells.filter(cell => is_distinctive(cell))),
    cells,
  }
}

fn loose_codes_of(cells: [Text]) -> Set<Text> {
  Set.of(cells.filter_map(cell => code_of(cell, loosest)))
}

const stock_answers: List<Text> = ["yes", "no", "y", "n", "true", "false", "na", "none"]

// A whole number as long as a postal code seldom turns up twice by chance.
fn is_distinctive(cell: Str) -> Bool {
  claim not (result and is_small_number(cell))

  code = code_of(cell, zeros_and_case) else return false
  number = read_roughly(code) else return not stock_answers.has(code)
  number.places == 0 and number.value >= 1000.0
}

const label_words: List<Text> = [
  "id", "code", "key", "ref", "no", "number", "zip", "zipcode", "postcode", "fips", "geoid",
  "phone", "year", "month", "date", "ward", "route", "district", "zone", "tract",
]

const rate_words: List<Text> = [
  "rate", "percent", "percentage", "pct", "ratio", "share", "median", "mean", "average", "avg",
  "per", "score", "index", "age", "lat", "latitude", "lon", "lng", "longitude",
]

// A few notes such as "tbc" don't stop a column from being one of numbers, and nor do any number of
// blanks or missing codes.
fn guess_kind(name: Str, cells: [Text], parsed: [Number?]) -> Kind {
  number_count = parsed.count(number => number is not none)
  filled_count = cells.count(cell => has_code(cell))
  words = words_of(name)
  if number_count * 2 <= filled_count { return :label }
  if cells.any(cell => is_plainly_code(unicode.trim(cell))) { return :label }
  if words.any(word => rate_words.has(word)) or cells.any(cell => cell.has('%')) { return :rate }
  if label_words.has(words.last() else "") { :label } else { :amount }
}

fn is_plainly_code(written: Str) -> Bool {
  has_leading_zero(written)
    or (written.size > numbers.max_digits and written.bytes.all(byte => byte.is_digit()))
}

// Splits a name such as "schoolID" or "Bus_stop name" into its words, in lowercase.
pub fn words_of(name: Str) -> List<Text> {
  var spaced = "", previous: Char = ' '
  for letter in name.chars {
    if previous is 'a'..='z' and letter is 'A'..='Z' { spaced.push(' ') }
    spaced.push_char(if letter is '_' | '-' | '.' | '/' | '(' | ')' { ' ' } else { letter })
    previous = letter
  }

  unicode.lower(spaced).words().list().map(word => Text(word))
}

// A column that has no name, or has another's, is shown under one that's made up.
pub fn distinct_names(names: [Text]) -> List<Text> {
  claim result.size == names.size
  claim every at, name in names {
    result[at] == name or name.is_empty() or result[..at].has(name)
  }

  var distinct = List<Text>()
  for at, name in names {
    distinct.push(unused_name(if name.is_empty() { "column {at + 1}" } else { name }, distinct))
  }

  distinct
}

// Adds a number to a name that's taken.
pub fn unused_name(name: Str, taken: [Text]) -> Text {
  claim not taken.has(result)
  claim result == name or taken.has(name)

  var candidate: Text = name, number = 1
  while taken.has(candidate) {
    number += 1
    candidate = "{name} ({number})"
  }

  candidate
}
