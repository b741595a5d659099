import test_tabs { css, open_tab }

with test_tabs

test "the catalog finds tables by name, column or code" {
  tab = open_tab("/")
  expect tab.count(css(".catalog li")) == 12
  tab.type("Find a table", "bus s")
  expect tab.texts(css(".catalog li small")) == ["26 rows · 5 links", "42 rows · 3 links"]
  tab.type("Find a table", "councilor")
  expect tab.texts(css(".catalog strong")) == ["Ward budgets"]
  tab.type("Find a table", "w-a")
  expect tab.texts(css(".catalog strong")) == ["Neighborhoods", "Ward budgets"]
  tab.type("Find a table", "zeppelins")
  expect tab.is_visible("No table here has that.")
}

test "a table's numbers sort by their values" {
  tab = open_tab("/")
  tab.click("Center Dog names")
  tab.click("See its rows")
  tab.click(css("th button", text: "licenses"))
  expect tab.texts(css("dialog td:last-child")) == ["7", "45", "61", "83", "97", "104"]
}

test "the map forecasts each hop, and taking one makes that many rows" {
  tab = open_tab("/")
  expect tab.is_visible("School directory matches 5 tables")
  expect tab.texts(css(".choice h3"))
    == ["Kitchen inspections", "Bus stops", "Neighborhoods", "Street trees"]
  expect tab.texts(css(".outcome"))
    == ["20 → 20 rows", "20 → 33 rows", "20 → 19 rows", "20 → 19 rows"]
  expect tab.texts(css(".costs"))[1..3]
    == ["8 lost · 11 repeated", "1 lost · 6 of its own repeated"]
  expect tab.count(css(".caution")) == 4
  tab.click("Hop to Neighborhoods")
  expect tab.is_visible("Neighborhoods matches 5 tables")
  expect tab.count(css(".rows tbody tr")) == 19
}

test "a hop that repeats nothing has no warning and no amber ribbon" {
  tab = open_tab("/")
  tab.click("Go back to School results")
  tab.click("Start from here")
  expect tab.texts(css(".costs")) == ["2 lost · 0 repeated"]
  expect tab.count(css(".caution")) == 0 and tab.count(css(".wing .ribbon-repeated")) == 0
  expect tab.count(css(".wing .ribbon-lost")) == 1
}

test "looking off the trail keeps it, and hopping from there can be undone" {
  tab = open_tab("/")
  tab.click("Center Ward budgets")
  expect tab.count(css(".rows tbody tr")) == 20
  tab.click("Hop to Neighborhoods")
  expect tab.count(css(".rows tbody tr")) == 12
  tab.click("Undo")
  expect tab.count(css(".rows tbody tr")) == 20 and tab.is_disabled("Undo")
}

test "the trail and the center outlast a reload" {
  tab = open_tab("/")
  tab.click("Hop to Street trees")
  tab.click("Center Dog names")
  tab.reload()
  expect tab.is_visible("Dog names matches 0 tables") and tab.count(css(".rows tbody tr")) == 19
}

test "hopping works when the browser can't save anything" {
  tab = open_tab("/")
  tab.set_storage_full(true)
  tab.click("Hop to Street trees")
  expect tab.count(css(".rows tbody tr")) == 19
}

test "a preview names the codes that fail, and keeps zeros until it's told not to" {
  tab = open_tab("/")
  tab.click("Preview Bus stops")
  expect tab.texts(css("dialog .ledger dd")) == ["20", "−8", "+21", "33"]
  tab.click(css("dialog .misses button"))
  expect tab.texts(css("dialog .misses li")) == [
    "012 differs from “12” by leading zeros (2 rows)",
    "045 differs from “45” by leading zeros (2 rows)",
    "027 differs from “27” by leading zeros (1 row)",
    "083 differs from “83” by leading zeros (1 row)",
    "190 isn't on the other side (1 row)",
    "blank or missing code never matches (1 row)",
  ]
  expect tab.texts(css("dialog .repeats li"))[0] == "104 3 × 4 = 12 rows"
  expect tab.is_visible("9 rows of Bus stops went unused")
  expect tab.is_visible("6 more rows would match if leading zeros were ignored.")
  tab.click("Match them")
  expect tab.texts(css("dialog .ledger dd")) == ["20", "−2", "+28", "46"]
  tab.click("Take this hop")
  expect tab.count(css("dialog")) == 0 and tab.is_visible("1–25 of 46")
}

test "a preview that's closed changes nothing, and starts afresh" {
  tab = open_tab("/")
  tab.click("Preview Bus stops")
  tab.click("Match them")
  tab.press("escape")
  expect tab.is_disabled("Undo")
  tab.click("Preview Bus stops")
  expect tab.texts(css("dialog .ledger dd"))[3] == "33"
}

test "a hop warns of repeats even when its row count doesn't change" {
  tab = open_tab("/")
  tab.click("Preview Kitchen inspections")
  expect tab.texts(css("dialog .ledger dd")) == ["20", "−6", "+6", "20"]
  expect tab.texts(css("dialog .double-count p")) == [
    "This hop repeats 6 rows of your trail. Adding up their numbers would double count.",
    "pupils_tested would add up to 2,571 in place of 1,752.",
  ]
}

test "a coincidence isn't on the map, but can be tried" {
  tab = open_tab("/")
  tab.click("Center Dog names")
  expect tab.count(css(".choice")) == 0
  tab.click("Preview Neighborhoods")
  expect tab.texts(css("dialog option")) == ["licenses = area_code (coincidence?)"]
  tab.click("Take this hop")
  expect tab.count(css(".rows tbody tr")) == 1
}

test "a long trail fits a phone" {
  tab = open_tab("/")
  tab.resize(360, 740)
  for name in ["Bus stops", "Bus service", "Bus routes"] { tab.click("Hop to {name}") }
  for name in ["Rows", "Totals", "Compare"] {
    tab.click(name)
    expect not tab.overflows_horizontally(css("html"))
  }
}

test "the page stands up to random use" {
  set_time_limit(5m)
  tab = open_tab("/")
  tab.run_random_steps(150)
}
