// The cards around the centered table.
import test_tabs { css, open_tab }

with test_tabs

test "the map forecasts each hop, and taking one makes that many rows" {
  tab = open_tab("/")
  expect tab.is_visible("School directory matches 5 tables")
  expect tab.texts(css(".choice h3"))
    == ["Kitchen inspections", "Bus stops", "Neighborhoods", "Street trees"]
  expect tab.texts(css(".outcome"))
    == ["20 → 20 rows", "20 → 33 rows", "20 → 19 rows", "20 → 19 rows"]
  expect tab.texts(css(".costs"))[1..3]
    == ["8 lost · 11 repeated", "1 lost · 6 of its own repeated"]
  expect tab.count(css(".caution")) == 4
  tab.click("Hop to Neighborhoods")
  expect tab.is_visible("Neighborhoods matches 5 tables")
  expect tab.count(css(".rows tbody tr")) == 19
}

test "a hop that repeats nothing has no warning and no amber ribbon" {
  tab = open_tab("/")
  tab.click("Go back to School results")
  tab.click("Start from here")
  expect tab.texts(css(".costs")) == ["2 lost · 0 repeated"]
  expect tab.count(css(".caution")) == 0 and tab.count(css(".wing .ribbon-repeated")) == 0
  expect tab.count(css(".wing .ribbon-lost")) == 1
}

test "a coincidence isn't on the map, but can be tried" {
  tab = open_tab("/")
  tab.click("Center Dog names")
  expect tab.count(css(".choice")) == 0
  tab.click("Preview Neighborhoods")
  expect tab.texts(css("dialog option")) == ["licenses = area_code (coincidence?)"]
  tab.click("Take this hop")
  expect tab.count(css(".rows tbody tr")) == 1
}
