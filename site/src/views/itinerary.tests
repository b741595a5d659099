// The figures for the portal's tables were worked out separately, in SQL.
import test_tabs { css, open_tab }
import ./helpers { row_counts }

with test_tabs

test "the trail reports each hop, and a change to one carries through the rest" {
  tab = open_tab("/")
  tab.click("Hop to Bus stops")
  tab.click("Hop to Bus service")
  expect tab.texts(css(".river strong")) == ["22 rows", "20 rows", "33 rows", "53 rows"]
  tab.click(css("#hop-2 label", text: "Ignore leading zeros"))
  expect tab.texts(css(".river strong")) == ["22 rows", "20 rows", "46 rows", "75 rows"]
  expect row_counts(tab) == ["22", "20", "46", "75"]
  expect tab.texts(css(".river p span"))
    == ["2 lost", "2 lost", "+28 copies", "2 lost", "+31 copies"]
  expect tab.is_visible(
    "Of the 22 rows in School results, 18 reached the end, as 75 rows of the combined table."
  )
  expect tab.is_visible("1–25 of 75")
  expect tab.count(css("#hop-1 .double-count")) == 0 and tab.count(css(".double-count")) == 2
}

test "the river's gauges are drawn to one scale" {
  tab = open_tab("/")
  tab.click("Center Ward budgets")
  tab.click("Hop to Neighborhoods")
  expect tab.bounding_box(css(".river li:first-child .gauge")).height == 50.0
  expect tab.bounding_box(css(".river li:last-child .gauge")).height == 120.0
}

test "unmatched rows can be kept, and their blanks match nothing at the next hop" {
  tab = open_tab("/")
  tab.click("Keep unmatched rows")
  expect tab.texts(css("#hop-1 .ledger dd")) == ["22", "−0", "+0", "22"]
  expect tab.is_visible("Codes that failed to match, but were kept")
  expect tab.count(css(".rows td", text: "no match")) == 8
  tab.click("Hop to Bus stops")
  expect tab.texts(css("#hop-2 .misses li"))[0] == "blank or missing code never matches (3 rows)"
}

test "a lookup warns about the rows that it looks up" {
  tab = open_tab("/")
  tab.click("Center Neighborhoods")
  tab.click("Hop to Ward budgets")
  expect tab.texts(css(".double-count p")) == [
    "This hop repeats 5 rows of Ward budgets. Adding up their numbers would double count.",
    "annual_budget would add up to 38,060,000 in place of 14,650,000.",
  ]
}

test "capitals can be ignored, and then minded again" {
  tab = open_tab("/")
  tab.click("Center Libraries")
  tab.click("Hop to Neighborhoods")
  expect row_counts(tab) == ["8", "4"]
  tab.click("Ignore capitals")
  expect tab.texts(css(".misses li")) == [
    "Kilnfields differs from “Kiln Fields” by punctuation (1 row)",
    "blank or missing code never matches (1 row)",
  ]
  tab.click("Ignore capitals")
  expect row_counts(tab) == ["8", "4"]
}

test "removing a hop removes those after it, until that's undone" {
  tab = open_tab("/")
  tab.click("Hop to Bus stops")
  tab.click("Remove the hop to School directory")
  expect tab.is_visible("It starts at School results. Take a hop on the map to add a table.")
  tab.click("Undo")
  expect row_counts(tab) == ["22", "20", "33"]
}

test "a hop can branch off from an earlier stop" {
  tab = open_tab("/")
  tab.click("Hop to Kitchen inspections")
  tab.click("Show School directory on the map")
  tab.click("Hop to Street trees")
  expect tab.texts(css("#hop-3 h3")) == ["3 School directory → Street trees"]
  expect row_counts(tab) == ["22", "20", "20", "20"]
}

test "each side of a hop lists its own failed codes" {
  tab = open_tab("/")
  expect tab.texts(css(".misses li"))
    == ["0388 isn't on the other side (1 row)", "blank or missing code never matches (1 row)"]
  tab.click("1 row of School directory went unused")
  expect tab.texts(css("details li")) == ["1954 isn't on the other side (1 row)"]
}
