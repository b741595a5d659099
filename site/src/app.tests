import test_tabs { css, open_tab }

with test_tabs

test "the catalog finds tables by name, column or code" {
  tab = open_tab("/")
  expect tab.count(css(".catalog li")) == 12
  tab.type("Find a table", "bus s")
  expect tab.texts(css(".catalog li small")) == ["26 rows · 5 links", "42 rows · 3 links"]
  tab.type("Find a table", "councilor")
  expect tab.texts(css(".catalog strong")) == ["Ward budgets"]
  tab.type("Find a table", "w-a")
  expect tab.texts(css(".catalog strong")) == ["Neighborhoods", "Ward budgets"]
  tab.type("Find a table", "zeppelins")
  expect tab.is_visible("No table here has that.")
}

test "a table's numbers sort by their values" {
  tab = open_tab("/")
  tab.click("Center Dog names")
  tab.click("See its rows")
  tab.click(css("th button", text: "licenses"))
  expect tab.texts(css("dialog td:last-child")) == ["7", "45", "61", "83", "97", "104"]
}

test "the map forecasts each hop, and taking one makes that many rows" {
  tab = open_tab("/")
  expect tab.is_visible("School directory matches 5 tables")
  expect tab.texts(css(".choice h3"))
    == ["Kitchen inspections", "Bus stops", "Neighborhoods", "Street trees"]
  expect tab.texts(css(".outcome"))
    == ["20 → 20 rows", "20 → 33 rows", "20 → 19 rows", "20 → 19 rows"]
  expect tab.texts(css(".costs"))[1..3]
    == ["8 lost · 11 repeated", "1 lost · 6 of its own repeated"]
  expect tab.count(css(".caution")) == 4
  tab.click("Hop to Neighborhoods")
  expect tab.is_visible("Neighborhoods matches 5 tables")
  expect tab.count(css(".rows tbody tr")) == 19
}

test "a hop that repeats nothing has no warning and no amber ribbon" {
  tab = open_tab("/")
  tab.click("Go back to School results")
  tab.click("Start from here")
  expect tab.texts(css(".costs")) == ["2 lost · 0 repeated"]
  expect tab.count(css(".caution")) == 0 and tab.count(css(".wing .ribbon-repeated")) == 0
  expect tab.count(css(".wing .ribbon-lost")) == 1
}

test "looking off the trail keeps it, and hopping from there can be undone" {
  tab = open_tab("/")
  tab.click("Center Ward budgets")
  expect tab.count(css(".rows tbody tr")) == 20
  tab.click("Hop to Neighborhoods")
  expect tab.count(css(".rows tbody tr")) == 12
  tab.click("Undo")
  expect tab.count(css(".rows tbody tr")) == 20 and tab.is_disabled("Undo")
}

test "the trail and the center outlast a reload" {
  tab = open_tab("/")
  tab.click("Hop to Street trees")
  tab.click("Center Dog names")
  tab.reload()
  expect tab.is_visible("Dog names matches 0 tables") and tab.count(css(".rows tbody tr")) == 19
}

test "hopping works when the browser can't save anything" {
  tab = open_tab("/")
  tab.set_storage_full(true)
  tab.click("Hop to Street trees")
  expect tab.count(css(".rows tbody tr")) == 19
}
