import test_tabs { css, open_tab }
import ./pasting { paste_table }

with test_tabs

test "a route makes as many rows as it promised" {
  tab = open_tab("/")
  tab.click("Find a way")
  expect tab.is_visible("Yes, in 3 hops. They share no code, but other tables bridge the gap.")
  expect tab.texts(css(".route h3"))[0]
    == "School results → School directory → Bus stops → Bus service"
  expect tab.texts(css(".route p"))[0]
    == "With exact matching, it keeps 12 of 22 rows and makes 53. Sums would double count."
  tab.click("Follow route 1")
  expect tab.texts(css(".crumbs b")) == ["22", "20", "33", "53"]
  expect tab.count(css("dialog")) == 0 and tab.is_focused(css("#trail"))
}

test "the answer can be no" {
  tab = open_tab("/")
  tab.type("Second table", "Dog names")
  tab.click("Find a way")
  expect tab.has_text(css(".answer"), "Not with these tables.") and tab.count(css(".route")) == 0
  tab.click("Close")
  tab.type("First table", "Dog names")
  tab.click("Find a way")
  expect tab.has_text(css(".answer"), "the same table twice") and tab.count(css(".route")) == 0
}

test "a route warns of a lookup's repeats, and not of a clean match" {
  tab = open_tab("/")
  tab.type("First table", "Neighborhoods")
  tab.type("Second table", "Ward budgets")
  tab.click("Find a way")
  cost = "With exact matching, it keeps 12 of 12 rows and makes 12."
  expect tab.texts(css(".route p")) == ["{cost} Sums would double count."]
  tab.click("Close")
  tab.type("Second table", "Street trees")
  tab.click("Find a way")
  expect tab.texts(css(".route p"))[0] == cost
}

test "a route warns of repeats, although its last hop has none" {
  tab = open_tab("/")
  paste_table(tab, "Farms", "farm\nOak")
  paste_table(tab, "Fields", "farm,field\nOak,Top\nOak,Low")
  paste_table(tab, "Crops", "field\nTop\nLow")
  tab.type("First table", "Farms")
  tab.type("Second table", "Crops")
  tab.click("Find a way")
  expect tab.texts(css(".route p"))
    == ["With exact matching, it keeps 1 of 1 row and makes 2. Sums would double count."]
}
