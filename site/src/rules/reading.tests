import ./sheets { Sheet, Style }

test "commas, semicolons and tabs all separate cells, and zeros survive" {
  text = "code,name\r\n007,Bond\r\n".replace(",", each(",", ";", "\t"))
  expect read_grid(text) == Grid { header: ["code", "name"], rows: [["007", "Bond"]] }
}

test "a quoted cell can hold a comma or a line break" {
  expect read_grid("a,b\n\"x, y\",\"one\ntwo\"").rows == [["x, y", "one\ntwo"]]
}

test "a blank cell before a quoted one keeps its place between tabs" {
  expect read_grid("a\tb\tc\n1\t\t\"x\"\n\t2\t3").rows == [["1", "", "x"], ["", "2", "3"]]
}

test "a spreadsheet's cells aren't split at their commas" {
  expect read_grid("School\tStreet, town, zip\n007\t1 High St, Ayr, 4")
    == Grid { header: ["School", "Street, town, zip"], rows: [["007", "1 High St, Ayr, 4"]] }

  expect read_grid("\tNet, gross, tax\n007\t1, 2, 3").rows == [["007", "1, 2, 3"]]
  expect read_grid("Pipe, 5\", steel\tb\n1, 2, 3\t4").rows == [["1, 2, 3", "4"]]
}

test "ditto marks in a spreadsheet's cells don't swallow a row" {
  expect read_grid("id\tward\n1\tNorth\n2\t\"\n3\t\"\n4\tSouth").rows
    == [["1", "North"], ["2", "\""], ["3", "\""], ["4", "South"]]
}

test "a column name of two lines isn't taken for bare quotation marks" {
  expect read_grid("a\t\"Two\nlines\"\tb\n1\t2").header == ["a", "Two\nlines", "b"]
}

test "tabs that only pad a file's column names don't separate its cells" {
  expect read_grid(each("a,\tb\n1,2", "a,b\t\n1,2", "\t\na,b\n1,2", "a;\tb\n1;2"))
    == Grid { header: ["a", "b"], rows: [["1", "2"]] }
}

test "a comma and a tab between quotation marks stay in a padded file's cell" {
  expect read_grid("a,\tb\n1,\t\"x,\ty\"\n2,\t3").rows == [["1", "x,\ty"], ["2", "3"]]
}

test "ditto marks in CSV or a lone column can be taken for quotes, and a leading tab splits CSV" {
  expect read_grid("a,b\n1,\"\n2,\"").rows == [["1", "\n2,"]]
  expect read_grid("ward\nNorth\n\"\n\"\nSouth").rows == [["North"], ["South"]]
  expect read_grid("\ta,b\n\t1,2").rows == [["", "1,2"]]
}

test "a ditto mark that ends a line and one that starts the next don't make one row of two" {
  expect read_grid("a\tb\tc\n1\t2\t\"\n\"\t3\t4\nSource") fails Problem.too_wide(2)
}

test "a separator that isn't between the column names splits no cell" {
  expect read_grid("code,note\n007\n008,a;b\n009,c;d").rows
    == [["007"], ["008", "a;b"], ["009", "c;d"]]
}

test "decimal commas stay in the cells of a file with semicolons" {
  expect read_grid("name;cost, net\nOak;1,5\nElm;2,5").rows == [["Oak", "1,5"], ["Elm", "2,5"]]
}

test "a file with semicolons isn't split at the commas of a column's name" {
  expect read_grid("School;Street, town, zip\n007;1 High St, Ayr, 4")
    == Grid { header: ["School", "Street, town, zip"], rows: [["007", "1 High St, Ayr, 4"]] }
}

test "commas with spaces after them still separate cells, if nothing else does" {
  expect read_grid("id, in|out\n1, 2") == Grid { header: ["id", "in|out"], rows: [["1", " 2"]] }
}

test "empty lines and trailing separators are left out" {
  expect read_grid("\na,b\n\n1,2,,\n,\n3\n").rows == [["1", "2"], ["3"]]
}

test "a blank line above the column names doesn't decide the separator" {
  expect read_grid("\u{a0}\nSchool\tStreet, town, zip\n007\t1 High St, Ayr, 4").header
    == ["School", "Street, town, zip"]
}

test "every column gets a name of its own" {
  pasted = read_dataset("t", "T", "", "\u{feff}id, id,,id\n1,2,3,4")
  expect pasted.columns.map(column => column.name) == ["id", "id (2)", "column 3", "id (3)"]
}

test "text that isn't a table is refused, with the line at fault" {
  expect read_grid(" \n") fails Problem.empty
  expect read_grid("a,b\n") fails Problem.no_rows
  expect read_grid("a,b\n1,2\n\n1,2,3") fails Problem.too_wide(4)
  expect read_grid("a,b\n1,\"2") fails Problem.garbled(2)
}

test "a table may be just as large as the limits" {
  expect read_grid("a" + "\n1".repeat(10_000)).rows.size == 10_000
  expect read_grid("a" + "\n1".repeat(10_001)) fails Problem.too_many_rows
  expect read_grid("a" + ",a".repeat(59) + "\n1").header.size == 60
  expect read_grid("a" + ",a".repeat(60) + "\n1") fails Problem.too_many_columns
  expect read_grid("a\n" + "1".repeat(999_999)) fails Problem.too_large
}

const bare_cells: List<Text> = ["Oak", "", "\"", "5\"", "\"The Elms", "\"Big\" Ash", "a, b"]

test "a spreadsheet that leaves its quotation marks bare has a row for each line" (
  picks: List<(u8, u8)>,
) {
  if picks.is_empty() { return }
  (first, line_end) = (each(0..3), each("\n", "\r\n"))
  var rows = List<List<Text>>()
  for at, (a, b) in picks {
    var row = [a, b].map(n => bare_cells[Int(n) % bare_cells.size])

    // This pair is just how one quoted cell with a tab in it is written.
    if row == ["\"The Elms", "5\""] { row.reverse() }
    row.insert(first, "{at}")
    rows.push(row)
  }

  pasted = "a\tb\tc{line_end}" + rows.map(row => row.join("\t") + line_end).join("")
  expect read_grid(pasted).rows == rows
}

// Each cell as a spreadsheet copies it, and as it was meant.
const copied_cells: List<(Text, Text)> = [
  (`"`, `"`), ("Oak", "Oak"), ("", ""), (`5"`, `5"`), ("\"one\ntwo\"", "one\ntwo"),
  ("\"\nlate\"", "\nlate"), ("\"a\tb\t\"", "a\tb\t"), ("\"early\n\"", "early\n"), (`""""`, `"`),
  (`"Big" Ash`, `"Big" Ash`),
]

test "ditto marks stay in their cells, among quoted cells and lines of other widths" (
  picks: List<(u8, u8)>,
) {
  (id_column, line_end) = (each(0, 2), each("\n", "\r\n"))
  source = each("Source: council", `Source: "Roads", 2026`)
  var pasted = "a\tb\tc{line_end}", rows = List<List<Text>>()
  for at, (a, b) in picks {
    var row = [a, b].map(n => copied_cells[Int(n) % copied_cells.size])
    row.insert(id_column, ("{at}", "{at}"))
    pasted.add(row.map(cell => cell.0).join("\t") + line_end)
    rows.push(row.map(cell => cell.1))
  }

  expect read_grid(pasted + source).rows == rows + [[source]]
}

test "a tab after each comma doesn't change a file's cells" (sheet: Sheet, is_ragged: Bool) {
  plain = sheet.text(:commas, is_ragged: is_ragged)
  if sheet.filled_rows().is_empty() or plain.has('\t') { return }

  // A comma between quotation marks is part of its cell.
  var padded = "", is_quoted = false
  for letter in plain.chars {
    if letter == '"' { is_quoted = not is_quoted }
    padded.push_char(letter)
    if letter == ',' and not is_quoted { padded.push('\t') }
  }

  grid = read_grid(padded)
  expect grid.header == sheet.header()
  expect grid.rows.map(row => row.map(cell => Text(cell.trim_prefix("\t"))))
    == read_grid(plain).rows
}

test "punctuation in a file's names and cells doesn't outvote its separator" (
  picks: (u8, u8, u8, u8),
) {
  separator = each(",", ";", "|")
  phrases = ["id", "Net, gross", "Street, town, zip", "in; out; both", "a | b | c"].filter(
    phrase => not phrase.contains(separator)
  )
  cells = [picks.0, picks.1, picks.2, picks.3].map(n => Text(phrases[Int(n) % phrases.size]))
  expect read_grid("{cells[..2].join(separator)}\n{cells[2..].join(separator)}")
    == Grid { header: cells[..2], rows: [cells[2..]] }
}

const unseen: List<Text> = [" ", "\u{a0}", "\u{3000}", "\u{feff}", "\u{200b}", "\u{200e}", "\u{ad}"]

test "a line that looks blank changes nothing" (sheet: Sheet, style: Style, picks: List<u8>) {
  if sheet.filled_rows().is_empty() { return }
  blank = picks.map(n => unseen[Int(n) % unseen.size]).join("") + style.line_end
  expect read_grid(blank + sheet.text(style) + blank) == read_grid(sheet.text(style))
}

test "any text is either read or refused" (text: Text) {
  read = read_dataset("t", "T", "", text) catch _ { return }
  expect read.row_count > 0 and not read.columns.is_empty()
}

test "a pasted table has the cells that were written" (sheet: Sheet, is_ragged: Bool) {
  text = sheet.text(each(Style.all), is_ragged: is_ragged)
  expected = sheet.filled_rows()
  if expected.is_empty() {
    expect read_grid(text) fails Problem.no_rows
    return
  }

  pasted = read_dataset("t", "T", "", text)
  expect pasted.columns.map(column => column.name) == sheet.header()
  expect List.filled_by(pasted.row_count, at => pasted.columns.map(column => column.cells[at]))
    == expected
}
