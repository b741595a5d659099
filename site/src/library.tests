// Her list of tables, and the portal's beside it.
import json
import test_tabs { BrowserTab, css, open_tab }
import ./views/helpers { own_names, paste_table }

with test_tabs

test "the portal comes back when the last table goes, and stays" {
  tab = open_tab("/")
  paste_table(tab, "Only", "a\n1")
  tab.click("Include the portal")
  tab.click("Remove Only")
  expect tab.count(css(".catalog li")) == 12
  paste_table(tab, "Next", "a\n1")
  expect tab.count(css(".catalog li")) == 13
}

test "two tabs share their tables, and each keeps its own trail" {
  (first, second) = (open_tab("/"), open_tab("/"))
  paste_table(first, "One", "site\nOak")
  paste_table(second, "Two", "site\nOak")
  second.click("Hop to One")
  expect first.texts(css(".catalog strong"))[..2] == ["One", "Two"]
  expect first.texts(css(".crumbs b")) == ["22", "20"]
  first.click("Preview Two")
  second.click("Remove Two")
  expect first.count(css("dialog")) == 0
}

test "a table that's put back or pasted under a name that's taken gets a number" {
  tab = open_tab("/")
  paste_table(tab, "Pools", "a / 1")
  tab.click("Remove Pools")
  paste_table(tab, "Pools", "b / 2 / 3")
  tab.click("Put it back")
  paste_table(tab, "School results", "c / 4")
  tab.reload()
  expect own_names(tab) == ["Pools", "Pools (2)", "School results (2)"]
  expect tab.texts(css(".catalog li small"))[..2] == ["2 rows · 0 links", "1 row · 0 links"]
}

fn open_with_saved(text: Str) -> BrowserTab {
  tab = open_tab("/")
  tab.store(
    :local,
    "tables",
    `{"tables":[{"id":"old","name":"Survey","text":` + json.encode(Text(text)) + "}]}",
  )
  tab.reload()
  tab
}

// An earlier version of the page split this at its commas, and saved it.
test "a saved table that can no longer be read doesn't just vanish" {
  tab = open_with_saved("site,note\t2026\nOak,wet\tcold\twindy")
  expect tab.texts(css(".catalog .lost"))
    == ["Survey can no longer be read. Line 2 has more cells than the first line has column names."]
}

test "whatever is wrong with a saved table, she can have its text or remove it" {
  text = each(
    "",
    "a,b",
    "a,b\n1,2,3",
    "a,b\n1,\"2",
    "a" + ",a".repeat(60) + "\n1",
    "a" + "\n1".repeat(10_001),
  )
  tab = open_with_saved(text)
  paste_table(tab, "Next", "a\n1")
  tab.click("Download the text of Survey")
  expect tab.downloads().map(file => file.text()) == [text]
  tab.click("Remove Survey")
  tab.reload()
  expect tab.count(css(".catalog .lost")) == 0 and tab.texts(css(".catalog strong"))[0] == "Next"
}
