// The dialog for adding tables, by pasting them or from files.
import test_tabs { css, open_tab }
import ./helpers { paste_table }

with test_tabs

test "a column is shown under the name that she gave it" {
  tab = open_tab("/")
  paste_table(tab, "Classes", "id,# of pupils\nA,3")
  expect tab.texts(css(".center li")) == ["id", "# of pupils"]
  tab.click("See its rows")
  expect tab.texts(css("dialog th button")) == ["id", "# of pupils"]
}

test "a mistake is explained, and a draft outlasts the dialog" {
  tab = open_tab("/")
  tab.click("Add your own tables")
  tab.type("Rows", "a,b\n1,2,3")
  tab.press("escape")
  tab.click("Add your own tables")
  expect tab.is_visible("Line 2 has more cells than the first line has column names.")
  expect tab.is_disabled("Add")
  tab.type("Rows", "a,b\n1,2")
  expect tab.is_visible("1 row, under a · b")
  tab.click("Add, then paste another")
  tab.type("Rows", "a,b\n1,2")
  tab.click("Add")
  expect tab.texts(css(".catalog strong"))[..2] == ["My table", "My table (2)"]
}

test "the example matches the portal's schools" {
  tab = open_tab("/")
  tab.click("Add your own tables")
  tab.click("Fill in an example")
  tab.click("Add")
  expect tab.texts(css(".choice h3")) == ["School results", "School directory"]
}

test "a bad file is named, and doesn't stop a good one" {
  tab = open_tab("/")
  tab.add_file("bad.csv", "text/csv", "only,names".bytes)
  tab.add_file("good.csv", "text/csv", "a\n1".bytes)
  tab.click("Add your own tables")
  tab.drop_files(css(".drop-zone"), ["bad.csv", "good.csv"])
  expect tab.has_text(
    css("dialog form [role=alert]"),
    "bad.csv: That's only a line of column names.",
  )
  tab.click("Close")
  expect tab.texts(css(".catalog strong"))[..2] == ["good", "School results"]
}

test "a file from Windows keeps its ditto marks, and one that isn't UTF-8 is refused" {
  tab = open_tab("/")
  wards = "\u{feff}ward\tn\r\nNorth\t5\r\n\"\t6\r\n\"\t7\r\nSource: council\r\n"
  tab.add_file("wards.2026.tsv", "text/tab-separated-values", wards.bytes)
  tab.add_file("old.csv", "text/csv", ['a', '\n', 0xe9])
  tab.click("Add your own tables")
  tab.drop_files(css(".drop-zone"), ["wards.2026.tsv", "old.csv"])
  expect tab.texts(css("dialog form [role=alert]"))
    == ["old.csv: That isn't UTF-8 text. Save it as CSV UTF-8, or paste its cells."]
  tab.click("Close")
  tab.click("Start from here")
  expect tab.texts(css(".crumbs button")) == ["wards.2026 4"]
  expect tab.texts(css(".rows td:first-child")) == ["North", `"`, `"`, "Source: council"]
  tab.click("Totals")
  expect tab.texts(css(".sums td")) == ["n", "wards.2026", "18", "18", "18", "is right"]
}
