test "commas, semicolons and tabs all separate cells, and zeros survive" {
  text = "code,name\r\n007,Bond\r\n".replace(",", each(",", ";", "\t"))
  expect read_grid(text) == Grid { header: ["code", "name"], rows: [["007", "Bond"]] }
}

test "a quoted cell can hold a comma or a line break" {
  expect read_grid("a,b\n\"x, y\",\"one\ntwo\"").rows == [["x, y", "one\ntwo"]]
}

test "a blank cell before a quoted one keeps its place between tabs" {
  expect read_grid("a\tb\tc\n1\t\t\"x\"\n\t2\t3").rows == [["1", "", "x"], ["", "2", "3"]]
}

test "empty lines and trailing separators are left out" {
  expect read_grid("\na,b\n\n1,2,,\n,\n3\n").rows == [["1", "2"], ["3"]]
}

test "every column gets a name of its own" {
  expect read_grid("\u{feff}id, id,,id\n1,2,3,4").header == ["id", "id (2)", "column 3", "id (3)"]
}

test "text that isn't a table is refused, with the line at fault" {
  expect read_grid(" \n") fails Problem.empty
  expect read_grid("a,b\n") fails Problem.no_rows
  expect read_grid("a,b\n1,2\n\n1,2,3") fails Problem.too_wide(4)
  expect read_grid("a,b\n1,\"2") fails Problem.garbled(2)
}

test "a table may be just as large as the limits" {
  expect read_grid("a" + "\n1".repeat(10_000)).rows.size == 10_000
  expect read_grid("a" + "\n1".repeat(10_001)) fails Problem.too_many_rows
  expect read_grid("a" + ",a".repeat(59) + "\n1").header.size == 60
  expect read_grid("a" + ",a".repeat(60) + "\n1") fails Problem.too_many_columns
  expect read_grid("a\n" + "1".repeat(999_999)) fails Problem.too_large
}

test "any text is either read or refused" (text: Text) {
  read = read_dataset("t", "T", "", text) catch _ { return }
  expect read.row_count > 0 and not read.columns.is_empty()
}
