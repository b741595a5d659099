import json
import test_tabs { BrowserTab, css, open_tab }
import ./helpers { download_text, paste_table, row_counts }

with test_tabs

test "pasted tables join, but not on their blanks or across a zero" {
  tab = open_tab("/")
  paste_table(tab, "Owners", "pet_id\towner\n07\tAda\n8\tBo\n\tCy")
  paste_table(tab, "Pets", "pet_id,pet\n7,Rex\n8,Tom\n,Stray")
  tab.click("Include the portal")
  expect tab.texts(css(".catalog strong")) == ["Owners", "Pets"]
  tab.click("Hop to Owners")
  expect tab.texts(css(".rows td")) == ["8", "Tom", "8", "Bo"]
  tab.click("Ignore leading zeros")
  tab.reload()
  expect tab.texts(css(".rows td")) == ["7", "Rex", "07", "Ada", "8", "Tom", "8", "Bo"]
}

test "cells with nothing to see in them are blanks" {
  tab = open_tab("/")
  paste_table(tab, "Owners", "pet_id,owner\n\u{200b},Ada\n8,Bo")
  paste_table(tab, "Pets", "pet_id,pet\n\u{200b},Stray\n8,Tom")
  tab.click("Hop to Owners")
  expect tab.texts(css(".rows td")) == ["8", "Tom", "8", "Bo"]
  expect tab.texts(css(".misses li")) == ["blank or missing code never matches (1 row)"]
}

test "a column is shown under the name that she gave it" {
  tab = open_tab("/")
  paste_table(tab, "Classes", "id,# of pupils\nA,3")
  expect tab.texts(css(".center li")) == ["id", "# of pupils"]
  tab.click("See its rows")
  expect tab.texts(css("dialog th button")) == ["id", "# of pupils"]
}

test "a mistake is explained, and a draft outlasts the dialog" {
  tab = open_tab("/")
  tab.click("Add your own tables")
  tab.type("Rows", "a,b\n1,2,3")
  tab.press("escape")
  tab.click("Add your own tables")
  expect tab.is_visible("Line 2 has more cells than the first line has column names.")
  expect tab.is_disabled("Add")
  tab.type("Rows", "a,b\n1,2")
  expect tab.is_visible("1 row, under a · b")
  tab.click("Add, then paste another")
  tab.type("Rows", "a,b\n1,2")
  tab.click("Add")
  expect tab.texts(css(".catalog strong"))[..2] == ["My table", "My table (2)"]
}

test "the example matches the portal's schools" {
  tab = open_tab("/")
  tab.click("Add your own tables")
  tab.click("Fill in an example")
  tab.click("Add")
  expect tab.texts(css(".choice h3")) == ["School results", "School directory"]
}

test "a bad file is named, and doesn't stop a good one" {
  tab = open_tab("/")
  tab.add_file("bad.csv", "text/csv", "only,names".bytes)
  tab.add_file("good.csv", "text/csv", "a\n1".bytes)
  tab.click("Add your own tables")
  tab.drop_files(css(".drop-zone"), ["bad.csv", "good.csv"])
  expect tab.has_text(
    css("dialog form [role=alert]"),
    "bad.csv: That's only a line of column names.",
  )
  tab.click("Close")
  expect tab.texts(css(".catalog strong"))[..2] == ["good", "School results"]
}

test "removing a table cuts the trail, and putting it back mends it" {
  tab = open_tab("/")
  paste_table(tab, "Pools", "area_code\n104")
  tab.click("Center School directory")
  tab.click("Hop to Pools")
  tab.click("Remove Pools")
  expect row_counts(tab) == ["22", "20"]
  expect tab.is_visible("Your trail was cut short, because one of its tables is gone.")
  tab.click("Put it back")
  expect row_counts(tab) == ["22", "20", "3"]
}

test "a trail comes back with the portal, although she has looked elsewhere" {
  tab = open_tab("/")
  tab.click("Hop to Bus stops")
  paste_table(tab, "Pools", "pool\nLido")
  tab.click("Include the portal")
  tab.click("Center Pools")
  tab.click("Include the portal")
  expect row_counts(tab) == ["22", "20", "33"]
}

test "the portal comes back when the last table goes, and stays" {
  tab = open_tab("/")
  paste_table(tab, "Only", "a\n1")
  tab.click("Include the portal")
  tab.click("Remove Only")
  expect tab.count(css(".catalog li")) == 12
  paste_table(tab, "Next", "a\n1")
  expect tab.count(css(".catalog li")) == 13
}

test "two tabs share their tables, and each keeps its own trail" {
  (first, second) = (open_tab("/"), open_tab("/"))
  paste_table(first, "One", "site\nOak")
  paste_table(second, "Two", "site\nOak")
  second.click("Hop to One")
  expect first.texts(css(".catalog strong"))[..2] == ["One", "Two"]
  expect first.texts(css(".crumbs b")) == ["22", "20"]
  first.click("Preview Two")
  second.click("Remove Two")
  expect first.count(css("dialog")) == 0
}

test "a hop that's too large is counted and refused, whether it's new or revised" {
  tab = open_tab("/")
  paste_table(tab, "Big", "kind" + "\nx".repeat(250))
  paste_table(tab, "Loud", "kind" + "\nX".repeat(250))
  tab.click("Hop to Big")
  expect row_counts(tab) == ["250", "0"] and tab.is_visible("No rows are left.")
  tab.click("Ignore capitals")
  expect tab.is_visible("That would make over 50,000 rows, so your trail is unchanged.")
  expect not tab.is_checked("Ignore capitals")
  tab.click("Remove the hop to Big")
  tab.click("Preview Big")
  tab.click("Match them")
  expect tab.texts(css(".ledger dd"))[3] == "62,500" and tab.is_disabled("Take this hop")
  expect tab.count(css(".double-count")) == 1
}

test "a hop can match by another pair of columns" {
  tab = open_tab("/")
  paste_table(tab, "Towns", "town\nAyr\nEly\nRye")
  paste_table(tab, "Trips", "start,end\nAyr,Ely\nEly,Rye\nRye,Oban")
  tab.click("Hop to Towns")
  expect tab.texts(css(".rows td:last-child")) == ["Ayr", "Ely", "Rye"]
  tab.type("Columns to match Towns by", "end = town")
  expect tab.texts(css(".rows td:last-child")) == ["Ely", "Rye"]
}

// 10,000 rows and nearly 1 MB, in which each of the codes is on `copies` rows.
fn largest_table(prefix: Str, copies: Int) -> Text {
  var rows = "code" + List.filled_by(12, column => ",{prefix}{column}").join("")
  for row in 0..10_000 {
    rows.add("\nC{row / copies}")
    for column in 0..12 {
      rows.add(",{(row * 7919 + column * 104_729 + copies) % 999_983}")
    }
  }

  rows
}

test "the largest tables make the largest combined table" {
  set_time_limit(120s)
  tab = open_tab("/")
  paste_table(tab, "Fives", largest_table("a", 5))
  paste_table(tab, "More fives", largest_table("b", 5))
  tab.click("Preview Fives")
  tab.type("Columns to match Fives by", "code = code")
  tab.click("Take this hop")
  expect tab.texts(css(".ledger dd")) == ["10,000", "−0", "+40,000", "50,000"]
  expect tab.is_visible("1–25 of 50,000")
  expect download_text(tab, :exact).lines().size == 1 + 50_000
}

test "tables can still be joined when there's no room to save them" {
  tab = open_tab("/")
  tab.set_storage_full(true)
  paste_table(tab, "One", "site\nOak")
  paste_table(tab, "Two", "site\nOak")
  tab.click("Hop to One")
  expect tab.texts(css(".rows td")) == ["Oak", "Oak"]
}

test "a sum that skips a cell says so" {
  tab = open_tab("/")
  paste_table(tab, "Refunds", "shop,cost\nA,1.50\nB,2\nC,(3)\nD,")
  tab.click("Start from here")
  tab.click("Totals")
  expect tab.texts(css(".sums td"))[2..] == ["3.50", "3.50", "3.50", "skips 1 unreadable cell"]
}

test "an offer to match more rows names just what it would ignore" {
  (code, difference, ignored) = each(
    ("07a", "leading zeros", (true, false)),
    ("7A", "capitals", (false, true)),
    ("07A", "leading zeros and capitals", (true, true)),
  )
  tab = open_tab("/")
  paste_table(tab, "Owners", "pet\n7a")
  paste_table(tab, "Pets", "pet\n{code}")
  tab.click("Hop to Owners")
  expect tab.is_visible("1 more row would match if {difference} were ignored.")
  tab.click("Match them")
  expect (tab.is_checked("Ignore leading zeros"), tab.is_checked("Ignore capitals")) == ignored
  expect tab.texts(css(".rows td")) == [code, "7a"]
}

fn open_with_saved(saved: Str) -> BrowserTab {
  tab = open_tab("/")
  tab.store(
    :local,
    "tables",
    `{"tables":[{"id":"old","name":"Survey","text":` + json.encode(Text(saved)) + "}]}",
  )
  tab.reload()
  tab
}

// An earlier version of the page split this at its commas, and saved it.
test "a saved table that can no longer be read doesn't just vanish" {
  tab = open_with_saved("site,note\t2026\nOak,wet\tcold\twindy")
  expect tab.texts(css(".catalog .lost"))
    == ["Survey can no longer be read. Line 2 has more cells than the first line has column names."]
}

test "whatever is wrong with a saved table, she can have its text or remove it" {
  saved = each(
    "",
    "a,b",
    "a,b\n1,2,3",
    "a,b\n1,\"2",
    "a" + ",a".repeat(60) + "\n1",
    "a" + "\n1".repeat(10_001),
  )
  tab = open_with_saved(saved)
  paste_table(tab, "Next", "a\n1")
  tab.click("Download the text of Survey")
  expect tab.downloads().map(file => file.text()) == [saved]
  tab.click("Remove Survey")
  tab.reload()
  expect tab.count(css(".catalog .lost")) == 0 and tab.texts(css(".catalog strong"))[0] == "Next"
}
