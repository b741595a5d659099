// Reads a table from CSV, or from cells that were copied out of a spreadsheet.
import csv
import unicode
import ./codes { is_blank }
import ./dataset { Dataset, Shared }

// These keep the page quick, and leave room in the browser's storage for several tables.
pub const max_bytes = 1_000_000
pub const max_rows = 10_000
pub const max_columns = 60

pub data Grid { header: List<Text>, rows: List<List<Text>> }

pub type Problem =
  | empty
  | no_rows
  | too_large
  | too_many_rows
  | too_many_columns
  | too_wide(line: Int)
  | garbled(line: Int)

pub fn Problem.message(self) -> Text {
  match self {
    :empty => "There's nothing here to read."
    :no_rows => "That's only a line of column names. A table needs at least one row under them."
    :too_large => "That's over 1 MB, and this page is for small tables."
    :too_many_rows =>
      "That's over {max_rows.with_commas()} rows, and this page is for small tables."
    :too_many_columns => "That's over {max_columns} columns, and this page is for small tables."
    :too_wide(line) => "Line {line} has more cells than the first line has column names."
    :garbled(line) => "Line {line} can't be read. Look for a quotation mark that isn't closed."
  }
}

pub fn read_grid(text: Str) -> Grid {
  if text.size > max_bytes { fail Problem.too_large }
  lines = filled_lines(text) catch error { fail Problem.garbled(error.line) }
  (_, names) = lines.first() else fail Problem.empty
  if lines.size == 1 { fail Problem.no_rows }
  if lines.size - 1 > max_rows { fail Problem.too_many_rows }
  if names.size > max_columns { fail Problem.too_many_columns }

  var rows = List<List<Text>>()
  for (line, cells) in lines[1..] {
    // An extra cell usually means that a comma split one, and the rest are in the wrong columns.
    if cells.size > names.size and not are_blank(cells[names.size..]) {
      fail Problem.too_wide(line)
    }

    rows.push(cells.first_items(names.size).list())
  }

  Grid {
    header: names.map(name => Text(if is_blank(name) { "" } else { unicode.trim(name) })),
    rows,
  }
}

pub fn read_dataset(id: Str, name: Str, about: Str, text: Str) -> Shared {
  grid = read_grid(text)
  Frozen.of(Dataset(id, name, about, grid.header, grid.rows))
}

// The rows that have anything in them, each with its line number.
fn filled_lines(text: Str) -> List<(Int, List<Text>)> {
  separator = separator_of(text)
  if separator != '\t' { return split(text, separator, :allow_stray) }

  // If every tab comes right after a comma, it's CSV.
  if not text.replace(",\t", ",").has('\t') { return split_padded(text) }
  if has_bare_quotes(text) { return split(text, separator, :off) }
  split(with_dittos_quoted(text), separator, :allow_stray)
}

// The padding is dropped, since the spreadsheet download turns a cell that starts with a tab to
// text.
fn split_padded(text: Str) -> List<(Int, List<Text>)> {
  split(text, ',', :allow_stray)
    .map(((line, cells)) => (line, cells.map(cell => Text(cell.trim_prefix("\t")))))
}

fn split(text: Str, separator: csv.Separator, quotes: csv.QuoteMode) -> List<(Int, List<Text>)> {
  repaired =
    csv.repair(text, separator, csv.Leniency { quotes, trim_around_quotes: quotes != :off })
  var reader = csv.reader(repaired, separator), lines = List<(Int, List<Text>)>()
  while reader.next() {
    if not are_blank(reader.row) { lines.push((reader.line, reader.row)) }
  }

  lines
}

// A spreadsheet may leave a cell's quotation marks bare, as with a ditto mark. It has done so if
// each line is a whole row, and pairing the marks up would fail or would run cells together.
fn has_bare_quotes(text: Str) -> Bool {
  widths = text.lines()
    .filter(line => not is_blank(line))
    .map(line => line.bytes.count(byte => byte == '\t') + 1)
  if not text.has('"') or widths.any(width => width != widths[0]) { return false }
  paired = split(text, '\t', :allow_stray) catch _ { return true }
  (_, names) = paired.first() else return false
  names.size == widths[0]
    and paired.any(((_, cells)) => cells.size > names.size or cells.any(is_run_together))
}

fn is_run_together(cell: Text) -> Bool {
  cell.has('\t') and (cell.has('\n') or cell.starts_with("\t") or cell.ends_with("\t"))
}

const cell_ends = ascii_set("\t\r\n")
const spaces = ascii_set(" ")

// Writes each ditto mark between tabs as a quoted cell, so that it can't pair up with another.
fn with_dittos_quoted(text: Str) -> Text {
  var quoted = "", start = text.size - text.trim_prefix("\u{feff}").size
  while start < text.size {
    rest = text[start..]
    size = if is_ditto(rest) { 1 } else { cell_size(rest) }
    cell = rest[..size]
    quoted.add(if cell == `"` { `""""` } else { cell })
    quoted.add(rest[size..].first_bytes(1))
    start += size + 1
  }

  quoted
}

// A mark that's a cell by itself may open a quoted cell that starts with a line break, but only if
// that cell has no tab in it and ends at its closing mark.
fn is_ditto(rest: [u8]) -> Bool {
  if rest is not ['"', ..] or not ends_cell(rest, 1) { return false }
  end = after_quotes(rest) else return true
  rest[..end].has('\t') or not ends_cell(rest, rest.skip(end, spaces))
}

fn ends_cell(rest: [u8], at: Int) -> Bool { at == rest.size or cell_ends.has(rest[at]) }

fn cell_size(rest: [u8]) -> Int {
  var size = after_quotes(rest) else 0
  while not ends_cell(rest, size) { size += 1 }
  size
}

// Where the quoted part at the start of a cell ends, if it has one that's closed.
fn after_quotes(rest: [u8]) -> Int? {
  var at = rest.skip(0, spaces)
  if rest.get(at) != '"' { return none }

  // A doubled mark closes the quotes and opens them again.
  while rest.get(at) == '"' { at += 2 + try rest[at + 1..].find('"') }
  at
}

const separators: List<csv.Separator> = [',', ';', '|', '\t']

// The column names decide, since commas and semicolons inside the cells can mislead a guess.
fn separator_of(text: Str) -> csv.Separator {
  names = unquoted_header(text)
  used = separators.filter(separator => names.has(separator))

  // A spreadsheet puts tabs between cells, and leaves their commas bare. But a tab after a comma or
  // at the end of the line may just be padding.
  if names.trim_end().replace(",\t", ",").replace(";\t", ";").has('\t') { return '\t' }
  tight = used.filter(separator => is_tight(separator, names, text))
  likely = if tight.is_empty() { used } else { tight }
  guess = csv.guess_separator(text)
  if likely.has(guess) { guess } else { likely.first() else guess }
}

// It's in the rows as well as the names, and doesn't always have a space after it, as punctuation
// does.
fn is_tight(separator: u8, names: [u8], text: Str) -> Bool {
  followers = names.split(separator).list()[1..]
  text.bytes.count(byte => byte == separator) > followers.size
    and followers.any(rest => rest is [next, ..] and next != ' ')
}

// The first line that has anything in it, without what's between its quotation marks.
fn unquoted_header(text: Str) -> List<u8> {
  var line = List<u8>(), is_quoted = false, may_open = true
  for byte in text.trim_prefix("\u{feff}").bytes {
    if is_quoted {
      is_quoted = byte != '"'
    } else if byte is '\r' | '\n' {
      if not is_blank(line.filter(other => not is_separator(other)).utf8_lossy()) { break }
      line.clear()
      may_open = true
    } else {
      line.push(byte)

      // A quotation mark only opens at the start of a cell, or as the second of a doubled pair.
      is_quoted = byte == '"' and may_open
      may_open = is_quoted or is_separator(byte) or (may_open and byte == ' ')
    }
  }

  line
}

fn is_separator(byte: u8) -> Bool { separators.any(separator => separator == byte) }

fn are_blank(cells: [Text]) -> Bool { cells.all(cell => is_blank(cell)) }
