// Makes a table of pasted text, or says why it can't be one. splitting.stet finds its cells.
import unicode
import ./codes { is_blank }
import ./dataset { Dataset, Shared }
import ./splitting { are_blank, filled_lines }

// These keep the page quick, and leave room in the browser's storage for several tables.
pub const max_bytes = 1_000_000
pub const max_rows = 10_000
pub const max_columns = 60

pub data Grid { header: List<Text>, rows: List<List<Text>> }

pub type Problem =
  | empty
  | no_rows
  | too_large
  | too_many_rows
  | too_many_columns
  | too_wide(line: Int)
  | garbled(line: Int)

pub fn Problem.message(self) -> Text {
  match self {
    :empty => "There's nothing here to read."
    :no_rows => "That's only a line of column names. A table needs at least one row under them."
    :too_large => "That's over 1 MB, and this page is for small tables."
    :too_many_rows =>
      "That's over {max_rows.with_commas()} rows, and this page is for small tables."
    :too_many_columns => "That's over {max_columns} columns, and this page is for small tables."
    :too_wide(line) => "Line {line} has more cells than the first line has column names."
    :garbled(line) => "Line {line} can't be read. Look for a quotation mark that isn't closed."
  }
}

pub fn read_grid(text: Str) -> Grid {
  if text.size > max_bytes { fail Problem.too_large }
  lines = filled_lines(text) catch error { fail Problem.garbled(error.line) }
  (_, names) = lines.first() else fail Problem.empty
  if lines.size == 1 { fail Problem.no_rows }
  if lines.size - 1 > max_rows { fail Problem.too_many_rows }
  if names.size > max_columns { fail Problem.too_many_columns }

  var rows = List<List<Text>>()
  for (line, cells) in lines[1..] {
    // An extra cell usually means that a comma split one, and the rest are in the wrong columns.
    if cells.size > names.size and not are_blank(cells[names.size..]) {
      fail Problem.too_wide(line)
    }

    rows.push(cells.first_items(names.size).list())
  }

  Grid {
    header: names.map(name => Text(if is_blank(name) { "" } else { unicode.trim(name) })),
    rows,
  }
}

pub fn read_dataset(id: Str, name: Str, about: Str, text: Str) -> Shared {
  grid = read_grid(text)
  Frozen.of(Dataset(id, name, about, grid.header, grid.rows))
}
