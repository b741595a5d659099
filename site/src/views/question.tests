import test_tabs { BrowserTab, css, open_tab }
import ./helpers { ask, open_with, paste_table, row_counts }

with test_tabs

test "a route makes as many rows as it promised" {
  tab = open_tab("/")
  tab.click("Find a way")
  expect tab.is_visible("Yes, in 3 hops. They share no code, but other tables bridge the gap.")
  expect tab.texts(css(".route h3")) == [
    "School results → School directory → Bus stops → Bus service",
    "School results → School directory → Bus stops → Air sensors → Bus service",
    "School results → School directory → Neighborhoods → Bus stops → Bus service",
  ]
  expect tab.texts(css(".route p"))[0]
    == "With exact matching, it keeps 12 of 22 rows and makes 53. Sums would double count."
  tab.click("Follow route 1")
  expect row_counts(tab) == ["22", "20", "33", "53"]
  expect tab.count(css("dialog")) == 0 and tab.is_focused(css("#trail"))
}

test "the answer can be no" {
  tab = open_tab("/")
  tab.type("Second table", "Dog names")
  tab.click("Find a way")
  expect tab.has_text(css(".answer"), "Not with these tables.") and tab.count(css(".route")) == 0
  tab.click("Close")
  tab.type("First table", "Dog names")
  tab.click("Find a way")
  expect tab.has_text(css(".answer"), "the same table twice") and tab.count(css(".route")) == 0
}

test "a route warns of a lookup's repeats, and not of a clean match" {
  tab = open_tab("/")
  ask(tab, "Neighborhoods", "Ward budgets")
  cost = "With exact matching, it keeps 12 of 12 rows and makes 12."
  expect tab.texts(css(".route p")) == ["{cost} Sums would double count."]
  tab.click("Close")
  tab.type("Second table", "Street trees")
  tab.click("Find a way")
  expect tab.texts(css(".route p"))[0] == cost
}

test "a route warns of repeats, although its last hop has none" {
  tab = open_tab("/")
  paste_table(tab, "Farms", "farm\nOak")
  paste_table(tab, "Fields", "farm,field\nOak,Top\nOak,Low")
  paste_table(tab, "Crops", "field\nTop\nLow")
  ask(tab, "Farms", "Crops")
  expect tab.texts(css(".route p"))
    == ["With exact matching, it keeps 1 of 1 row and makes 2. Sums would double count."]
}

// Asks whether the first of these tables can join the last, with the portal hidden.
fn ask_among(tables: [(Str, Str)]) -> BrowserTab {
  tab = open_with(tables)
  ask(tab, tables[0].0, tables[tables.size - 1].0)
  tab
}

const results = ("Results", "school_id,ward,tested / S1,W1,40 / S2,W2,50")
const schools = ("Schools", "school_id,zip / S1,10001 / S2,10002 / S3,10003 / S4,10004")
const wards = ("Wards", "ward,area / W1,North / W2,South")
const depots = ("Depots", "area,depot / North,D1 / South,D2")
const buses = ("Buses", "zip,depot,trips / 10003,D1,400 / 10004,D2,550")

test "a route that no row gets through isn't a yes, but can be followed" {
  tab = ask_among([results, schools, buses])
  expect tab.texts(css(".answer")) == ["Not by these routes. No row gets all the way."]
  expect tab.texts(css(".route h3")) == ["Results → Schools → Buses"]
  expect tab.texts(css(".route p")) == ["With exact matching, it keeps 0 of 2 rows and makes 0."]
  tab.click("Follow route 1")
  expect row_counts(tab) == ["2", "2", "0"]
}

test "a route that keeps rows comes before a shorter one that doesn't" {
  tab = ask_among([results, schools, wards, depots, buses])
  expect tab.texts(css(".answer"))
    == ["Yes, in 3 hops. They share no code, but other tables bridge the gap."]
  expect tab.texts(css(".route h3"))
    == ["Results → Wards → Depots → Buses", "Results → Schools → Buses"]
  expect tab.texts(css(".route p")) == [
    "With exact matching, it keeps 2 of 2 rows and makes 2.",
    "With exact matching, it keeps 0 of 2 rows and makes 0.",
  ]

  tab.click("Follow route 1")
  expect row_counts(tab) == ["2", "2", "2", "2"]
}

test "a route that needs zeros ignored says so, and still starts out exact" {
  tab = ask_among([
    ("Schools", "school,zip / Ash,02101 / Elm,02102 / Oak,02103"),
    ("Buses", "zip,trips / 2101,40 / 2102,55 / 2103,61"),
  ])
  expect tab.texts(css(".answer")) == ["Only if you ignore leading zeros."]
  tab.click("Follow route 1")
  expect row_counts(tab) == ["3", "0"]
  tab.click("Ignore leading zeros")
  expect row_counts(tab) == ["3", "3"]
}

test "the headline and the route name the first thing that's enough to ignore" {
  (first, second, difference) = each(
    ("w1 / w2", "W1 / W2", "capitals"),
    ("07a / 08b", "7A / 8B", "leading zeros and capitals"),
    ("w1 / 08", "W1 / 8", "leading zeros"),
    ("w-1 / w2", "w1 / W2", "capitals"),
    ("07a / w-2", "7A / w2", "punctuation"),
    ("0-7 / 08b", "7 / 8B", "leading zeros and capitals"),
    ("w-1 / 0-8", "W1 / 8", "leading zeros and punctuation"),
    ("0-7a / w-2", "7A / W2", "capitals and punctuation"),
    ("00-12-B / x", "12b / y", "leading zeros, capitals and punctuation"),
  )
  tab = ask_among([("A", "ward / {first}"), ("B", "ward / {second}")])
  expect tab.texts(css(".answer")) == ["Only if you ignore {difference}."]
  expect tab.texts(css(".route p")) == [
    "With exact matching, it keeps 0 of 2 rows and makes 0.",
    "It would keep rows if every hop ignored {difference}.",
  ]
}

test "tables aren't said to share no code while a direct route is listed" {
  tab = ask_among([
    ("Schools", "school,zip / Ash,02101 / Elm,02102"),
    ("Stops", "school,stop / Ash,Pier / Elm,Mill"),
    ("Buses", "zip,stop / 2101,Pier / 2102,Mill"),
  ])
  expect tab.texts(css(".answer")) == ["Yes, in 2 hops."]
  expect tab.texts(css(".route h3")) == ["Schools → Stops → Buses", "Schools → Buses"]
  expect tab.texts(css(".route:last-of-type p"))[1]
    == "It would keep rows if every hop ignored leading zeros."
}

test "a route that's too large to finish counts as keeping a row" {
  (code, headline) =
    each(("7", "Yes, they share a code."), ("07", "Only if you ignore leading zeros."))
  tab = ask_among([("A", "ward" + " / 7".repeat(250)), ("B", "ward" + " / {code}".repeat(201))])
  expect tab.texts(css(".answer")) == [headline]
  expect tab.is_disabled("Follow route 1") == (code == "7")
}
