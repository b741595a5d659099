// Splits pasted text into lines of cells. `layout_of` decides how, and `filled_lines` then does it.
import csv
import ./codes { is_blank }
import ./dittos { with_dittos_quoted }

type Layout =
  // CSV, with commas, semicolons or bars.
  | delimited(csv.Separator)
  // CSV with commas, which has tabs after them to line its cells up.
  | padded
  // A spreadsheet's cells, in which every quotation mark is just text.
  | tabs_with_bare_quotes
  // A spreadsheet's cells, any of which may be in quotes or be a ditto mark.
  | tabs_with_quoted_cells

fn layout_of(text: Str) -> Layout {
  // The column names count most, since commas and semicolons inside the cells can mislead.
  names = unquoted_header(text)

  // A spreadsheet puts tabs between cells, and leaves their commas bare, so such a tab settles it.
  if not has_tab_between(names) {
    // Failing that, it's a guess. Tabs that could be padding are candidates like any other.
    separator = likeliest_separator(names, text)
    if separator != '\t' { return :delimited(separator) }

    // Where lines are padded alike, the guess may fall on the padding, so the commas overrule it.
    if has_comma_before_each_tab(text) { return :padded }
  }

  // Spreadsheets differ in what they do with quotation marks, so it takes both of these. Turning
  // quotes off is the only way to keep a cell such as `"The Elms`, but it would break up a quoted
  // cell, so it needs every line to be a whole row. Quoting the ditto marks works among quoted
  // cells and short lines too, but only rescues a mark that's a cell by itself.
  if has_bare_quotes(text) { :tabs_with_bare_quotes } else { :tabs_with_quoted_cells }
}

// The rows that have anything in them, each with its line number.
pub fn filled_lines(text: Str) -> List<(Int, List<Text>)> {
  match layout_of(text) {
    :delimited(separator) => split(text, separator, :allow_stray)
    :padded => split(text, ',', :allow_stray).map(((line, cells)) => (line, without_padding(cells)))
    :tabs_with_bare_quotes => split(text, '\t', :off)
    :tabs_with_quoted_cells => split(with_dittos_quoted(text), '\t', :allow_stray)
  }
}

fn split(text: Str, separator: csv.Separator, quotes: csv.QuoteMode) -> List<(Int, List<Text>)> {
  repaired =
    csv.repair(text, separator, csv.Leniency { quotes, trim_around_quotes: quotes != :off })
  var reader = csv.reader(repaired, separator), lines = List<(Int, List<Text>)>()
  while reader.next() {
    if not are_blank(reader.row) { lines.push((reader.line, reader.row)) }
  }

  lines
}

// The spreadsheet download would turn a cell that starts with a tab into text.
fn without_padding(cells: [Text]) -> List<Text> { cells.map(cell => Text(cell.trim_prefix("\t"))) }

pub fn are_blank(cells: [Text]) -> Bool { cells.all(cell => is_blank(cell)) }

const separators: List<csv.Separator> = [',', ';', '|', '\t']

fn is_separator(byte: u8) -> Bool { separators.any(separator => separator == byte) }

// The first line that has anything in it, without what's between its quotation marks. A CSV
// reader can't do this, since it would have to be told the separator first.
fn unquoted_header(text: Str) -> List<u8> {
  var line = List<u8>(), is_quoted = false, may_open = true
  for byte in text.trim_prefix("\u{feff}").bytes {
    if is_quoted {
      is_quoted = byte != '"'
    } else if byte is '\r' | '\n' {
      if not is_blank(line.filter(other => not is_separator(other)).utf8_lossy()) { break }
      line.clear()
      may_open = true
    } else {
      line.push(byte)

      // A quotation mark only opens at the start of a cell, or as the second half of a doubled one.
      is_quoted = byte == '"' and may_open
      may_open = is_quoted or is_separator(byte) or (may_open and byte == ' ')
    }
  }

  line
}

// This doesn't count a tab after a comma or a semicolon, or at the end, which could be padding.
fn has_tab_between(names: [u8]) -> Bool {
  names.trim_end().replace(",\t", ",").replace(";\t", ";").has('\t')
}

fn has_comma_before_each_tab(text: Str) -> Bool { not text.replace(",\t", ",").has('\t') }

// One that's between the names if there is any, and a tight one if there is any.
fn likeliest_separator(names: [u8], text: Str) -> csv.Separator {
  used = separators.filter(separator => names.has(separator))
  tight = used.filter(separator => is_tight(separator, names, text))
  likely = if tight.is_empty() { used } else { tight }
  guess = csv.guess_separator(text)
  if likely.has(guess) { guess } else { likely.first() else guess }
}

// It's in the rows as well as the names, and doesn't always have a space after it, as punctuation
// does.
fn is_tight(separator: u8, names: [u8], text: Str) -> Bool {
  followers = names.split(separator).list()[1..]
  text.bytes.count(byte => byte == separator) > followers.size
    and followers.any(rest => rest is [next, ..] and next != ' ')
}

// A spreadsheet may leave a cell's quotation marks bare, as with a ditto mark. It has done so if
// each line is a whole row, and reading the marks as quotes would fail or would run cells together.
fn has_bare_quotes(text: Str) -> Bool {
  widths = text.lines()
    .filter(line => not is_blank(line))
    .map(line => line.bytes.count(byte => byte == '\t') + 1)
  if not text.has('"') or widths.any(width => width != widths[0]) { return false }
  as_quoted = split(text, '\t', :allow_stray) catch _ { return true }
  (_, names) = as_quoted.first() else return false
  names.size == widths[0]
    and as_quoted.any(((_, cells)) => cells.size > names.size or cells.any(is_run_together))
}

fn is_run_together(cell: Text) -> Bool {
  cell.has('\t') and (cell.has('\n') or cell.starts_with("\t") or cell.ends_with("\t"))
}
