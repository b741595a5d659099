// Generated tables, and the text that a spreadsheet or a CSV file would have for them. The text is
// written here by hand, so that the tests don't share a mistake with the csv library.

// Cells that are easily damaged on the way in or out.
const awkward_cells: List<Text> = [
  "", " ", "007", "7", "00", "0.50", " 012 ", "1,200", "-3", "Smith, J", "a, b, c", "x;y;z", "x|y",
  "5\" pipe", "\"Chef\"", "one\ntwo", "one\r\ntwo", "a\tb", "=A1", "'07", "École", "N/A",
]

const awkward_names: List<Text> = [
  "id", "pupils", "007", "Street, town, zip", "in;out", "a|b", "Size \"L\"", "Two\nlines",
]

type Width = Int where 1 <= it <= 4
type Picks = List<(u8, u8, u8, u8)> where 1 <= it.size <= 6

pub data Sheet { width: Width, first_name: u8, picks: Picks }

pub fn Sheet.header(self) -> List<Text> {
  List.filled_by(@width, at => awkward_names[(Int(@first_name) + at) % awkward_names.size])
}

pub fn Sheet.rows(self) -> List<List<Text>> {
  @picks.map(
    ((a, b, c, d)) => [a, b, c, d][..@width].map(n => awkward_cells[Int(n) % awkward_cells.size])
  )
}

// The rows that pasting keeps.
pub fn Sheet.filled_rows(self) -> List<List<Text>> {
  @rows().filter(row => row.any(cell => not cell.is_blank()))
}

pub table Style | separator: Str | line_end: Str {
  spreadsheet   | "\t"           | "\n"
  commas        | ","            | "\r\n"
  semicolons    | ";"            | "\n"
}

// If it `is_ragged`, each row leaves off the empty cells at its end.
pub fn Sheet.text(self, style: Style, is_ragged: Bool = false) -> Text {
  var text = @line(@header(), style, is_header: true)
  for row in @rows() {
    width = if is_ragged { (row.find_last_where(cell => cell != "") else 0) + 1 } else { row.size }
    text.add(@line(row[..width], style))
  }

  text
}

// A cell is only put in quotes if nothing else could show where it ends. That takes in another
// style's separator in a file's column names, or in a table of one column.
fn Sheet.line(self, cells: [Text], style: Style, is_header: Bool = false) -> Text {
  is_doubtful = @width == 1 or (is_header and style != :spreadsheet)
  special = "\"\n{style.separator}{if is_doubtful { ",;|\t" } else { "" }}"
  written =
    cells.map(cell => if special.bytes.any(byte => cell.has(byte)) { quoted(cell) } else { cell })
  written.join(style.separator) + style.line_end
}

fn quoted(cell: Str) -> Text { "\"{cell.replace("\"", "\"\"")}\"" }
