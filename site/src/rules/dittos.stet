// Finds the ditto marks among a spreadsheet's cells. A CSV reader would take two of them for the
// quotes around one cell, and swallow all that's between.

const cell_ends = ascii_set("\t\r\n")
const spaces = ascii_set(" ")

// Writes each ditto mark between tabs as a quoted cell, so that it can't be closed by another.
pub fn with_dittos_quoted(text: Str) -> Text {
  var quoted = "", start = text.size - text.trim_prefix("\u{feff}").size
  while start < text.size {
    rest = text[start..]
    size = if is_ditto(rest) { 1 } else { cell_size(rest) }
    cell = rest[..size]
    quoted.add(if cell == `"` { `""""` } else { cell })
    quoted.add(rest[size..].first_bytes(1))
    start += size + 1
  }

  quoted
}

// A mark that's a cell by itself may open a quoted cell that starts with a line break, but only if
// that cell has no tab in it and ends at its closing mark.
fn is_ditto(rest: [u8]) -> Bool {
  if rest is not ['"', ..] or not ends_cell(rest, 1) { return false }
  end = after_quotes(rest) else return true
  rest[..end].has('\t') or not ends_cell(rest, rest.skip(end, spaces))
}

fn ends_cell(rest: [u8], at: Int) -> Bool { at == rest.size or cell_ends.has(rest[at]) }

fn cell_size(rest: [u8]) -> Int {
  var size = after_quotes(rest) else 0
  while not ends_cell(rest, size) { size += 1 }
  size
}

// Where the quoted part at the start of a cell ends, if it has one that's closed.
fn after_quotes(rest: [u8]) -> Int? {
  var at = rest.skip(0, spaces)
  if rest.get(at) != '"' { return none }

  // A doubled mark closes the quotes and opens them again.
  while rest.get(at) == '"' { at += 2 + try rest[at + 1..].find('"') }
  at
}
