// Choosing the pairs of columns that a hop matches by.
import test_tabs { BrowserTab, css, open_tab, wait }
import ./helpers {
  Download, add_pair, download_rows, open_a_and_b, open_with, paste_table, row_counts,
}

with test_tabs

const results =
  ("Results", "school,year,tested / S1,2024,40 / S1,2025,42 / S2,2024,50 / S2,2025,55 / S3,2025,30")

const budgets = (
  "Budgets",
  "school,year,budget / S1,2024,400 / S1,2025,420 / S2,2025,550 / S3,2024,300 / S4,2025,900",
)

const directory = ("Directory", "school,district / S1,D1 / S2,D1 / S3,D2")

const grants =
  ("Grants", "district,year,grant / D1,2024,1000 / D1,2025,1100 / D2,2024,650 / D2,2025,700")

fn downloaded_lines(tab: BrowserTab, kind: Download) -> List<Text> {
  download_rows(tab, kind).map(cells => cells.join(","))
}

test "the page offers the year, and only adds it when she accepts" {
  tab = open_with([results, budgets])
  expect tab.texts(css(".via")) == ["school = school"]
  expect tab.texts(css(".outcome")) == ["5 → 7 rows"]
  tab.click("Hop to Budgets")
  expect row_counts(tab) == ["5", "7"]
  expect tab.texts(css(".mend p"))
    == ["Also matching by Results: year = year would make 3 rows, with 2 unmatched."]
  tab.press_in("Add this pair", "enter")
  expect tab.texts(css(".ledger dd")) == ["5", "−2", "+0", "3"] and tab.is_focused(css(".hop"))
  expect tab.count(css(".double-count")) == 0 and tab.count(css(".mend")) == 0
  expect downloaded_lines(tab, :exact)
    == ["S1,2024,40,S1,2024,400", "S1,2025,42,S1,2025,420", "S2,2025,55,S2,2025,550"]
}

test "codes that are never together say so, and a pair outlasts a reload" {
  tab = open_with([results, budgets])
  tab.click("Hop to Budgets")
  tab.click("Add this pair")
  apart = "has parts that are there but never together on the other side (1 row)"
  expect tab.texts(css(".misses li")) == ["S2 · 2024 {apart}", "S3 · 2025 {apart}"]
  tab.click("2 rows of Budgets went unused")
  expect tab.texts(css("details li"))
    == ["S3 · 2024 {apart}", "S4 · 2025 isn't on the other side (1 row)"]
  tab.click("Undo")
  expect row_counts(tab) == ["5", "7"]
  tab.click("Add this pair")
  tab.reload()
  expect row_counts(tab) == ["5", "3"]
  tab.click("Remove the pair Results: year = year")
  expect row_counts(tab) == ["5", "7"]
}

test "the year can come from an earlier table, and a lookup still warns" {
  tab = open_with([results, directory, grants])
  tab.click("Hop to Directory")
  tab.click("Hop to Grants")
  expect row_counts(tab) == ["5", "5", "10"]
  expect tab.texts(css("#hop-2 .mend p"))
    == ["Also matching by Results: year = year would make 5 rows, with 0 unmatched."]
  tab.click("Add this pair")
  expect row_counts(tab) == ["5", "5", "5"]
  expect tab.texts(css("#hop-2 .repeats li"))
    == ["D1 · 2024 2 × 1 = 2 rows", "D1 · 2025 2 × 1 = 2 rows"]
  expect tab.texts(css("#hop-2 .double-count p")) == [
    "This hop repeats 2 rows of Grants. Adding up their numbers would double count.",
    "grant would add up to 4,900 in place of 2,800.",
  ]
}

test "a hop that's too large can be taken with the offered pair, which then can't be removed" {
  set_time_limit(2m)
  rows = "school,week" + List.filled_by(1_600, at => " / S{at / 40 + 1},{at % 40 + 1}").join("")
  tab = open_a_and_b(rows, rows)
  tab.click("Preview B")
  expect tab.texts(css("dialog .ledger dd"))[3] == "64,000" and tab.is_disabled("Take this hop")
  expect tab.texts(css("dialog .mend p"))
    == ["Also matching by A: week = week would make 1,600 rows, with 0 unmatched."]
  tab.click("Add this pair")
  tab.click("Take this hop")
  tab.click("Remove the pair A: week = week")
  expect tab.is_visible("That would make over 50,000 rows, so your trail is unchanged.")
  expect row_counts(tab) == ["1,600", "1,600"]
  expect tab.texts(css(".further code")) == ["A: week = week"]
  tab.click("Undo")
  expect row_counts(tab) == ["1,600"]
}

test "the parts of a code are matched each by itself" {
  tab = open_a_and_b("p,q / 1,12 / 11,3 / 5,2", "p,q / 11,2 / 1,3 / 5,12")
  tab.click("Preview B")
  add_pair(tab, "B", "A: q = q")
  expect tab.texts(css("dialog .ledger dd")) == ["3", "−3", "+0", "0"]
  tab.click("Remove the pair A: q = q")
  expect tab.texts(css("dialog .ledger dd")) == ["3", "−0", "+0", "3"]
  add_pair(tab, "B", "A: q = q")
  tab.click("Take this hop")
  expect row_counts(tab) == ["3", "0"] and tab.texts(css(".further code")) == ["A: q = q"]
}

test "rows with a blank or a missing code in any part share one line" {
  tab = open_a_and_b(
    "school,year / S1,2025 / S1, / S1,N/A / ,2025",
    "school,year,n / S1,2025,1 / S1,,2 / S1,N/A,3 / ,2025,4",
  )
  tab.click("Hop to B")
  add_pair(tab, "B", "A: year = year")
  for setting in ["", "Ignore leading zeros", "Ignore capitals", "Ignore punctuation"] {
    if setting != "" { tab.click(setting) }
    expect row_counts(tab) == ["4", "1"]
    expect tab.texts(css(".misses li")) == ["blank or missing code never matches (3 rows)"]
  }

  tab.click("Keep unmatched rows")
  expect row_counts(tab) == ["4", "4"]
}

test "the settings for zeros and capitals apply to every pair" {
  tab = open_a_and_b(
    "school,month / S1,01 / S1,02 / s2,10",
    "school,month,n / S1,1,5 / S1,2,6 / S2,10,7",
  )
  tab.click("Hop to B")
  tab.type("Columns to match B by", "school = school")
  expect row_counts(tab) == ["3", "4"] and tab.count(css(".mend")) == 0
  add_pair(tab, "B", "A: month = month")
  expect row_counts(tab) == ["3", "0"]
  expect tab.texts(css(".misses li")) == [
    "S1 · 01 differs from “S1 · 1” by leading zeros (1 row)",
    "S1 · 02 differs from “S1 · 2” by leading zeros (1 row)",
    "s2 · 10 differs from “S2 · 10” by capitals (1 row)",
  ]
  expect tab.is_visible("2 more rows would match if leading zeros were ignored.")
  tab.click("Match them")
  expect row_counts(tab) == ["3", "2"]
  tab.click("Ignore capitals")
  expect row_counts(tab) == ["3", "3"]
}

test "a further pair's columns get no total, and their long codes are protected" {
  tab = open_a_and_b(
    "school,barcode,n / S1,123456789012,5 / S1,123456789013,6",
    "school,barcode,m / S1,123456789012,7 / S1,123456789013,8",
  )
  tab.click("Hop to B")
  tab.type("Columns to match B by", "school = school")
  add_pair(tab, "B", "A: barcode = barcode")
  expect row_counts(tab) == ["2", "2"]
  tab.click("Totals")
  expect tab.texts(css(".sums td:first-child")) == ["n", "m"]
  expect downloaded_lines(tab, :spreadsheet)
    == ["S1,'123456789012,5,S1,'123456789012,7", "S1,'123456789013,6,S1,'123456789013,8"]
}

const wide = "p,q,r,s,t / 1,2,3,4,5"

test "a hop has up to four pairs, which share no column" {
  tab = open_a_and_b(wide, "p,q,r,s,t,u / 1,2,3,4,5,2")
  tab.click("Hop to B")
  tab.click("Add a pair for B")
  expect tab.texts(css(".pairing form option"))
    == ["A: q = q", "A: r = r", "A: s = s", "A: t = t", "A: q = u (coincidence?)"]
  tab.click("Cancel")
  for name in ["q", "r", "s"] { add_pair(tab, "B", "A: {name} = {name}") }
  expect not tab.is_visible("Add a pair for B")
  expect tab.texts(css("option[disabled]")) == ["q = q", "r = r", "s = s", "q = u (coincidence?)"]
  tab.type("Columns to match B by", "t = t")
  tab.click("Remove the pair A: r = r")
  expect tab.texts(css(".further code")) == ["A: q = q", "A: s = s"]
  tab.click("Add a pair for B")
  expect tab.texts(css(".pairing form option")) == ["A: p = p", "A: r = r"]
}

test "later hops follow a pair, and adding or removing it is one step of Undo" {
  tab = open_with([results, budgets, directory])
  tab.click("Hop to Budgets")
  tab.click("Hop to Directory")
  add_pair(tab, "Budgets", "Results: year = year")
  expect tab.texts(css(".river strong")) == ["5 rows", "3 rows", "3 rows"]
  tab.click("Remove the pair Results: year = year")
  expect row_counts(tab) == ["5", "7", "7"]
  tab.click("Undo")
  expect row_counts(tab) == ["5", "3", "3"]
  tab.click("Undo")
  expect row_counts(tab) == ["5", "7", "7"]
}

test "a preview starts afresh if a table that one of its pairs needs goes away" {
  tab = open_with([directory, results, grants])
  tab.click("Hop to Results")
  tab.click("Center Directory")
  tab.click("Preview Grants")
  add_pair(tab, "Grants", "Results: year = year")
  expect tab.texts(css("dialog .ledger dd")) == ["5", "−0", "+0", "5"]
  open_tab("/").click("Remove Results")
  expect tab.texts(css("dialog .ledger dd")) == ["3", "−0", "+3", "6"]
}

test "pairs can be added and removed by keyboard" {
  tab = open_a_and_b(wide, wide)
  tab.click("Hop to B")
  tab.press_in("Add a pair for B", "enter")
  expect tab.is_focused("Further columns to match B by")
  for key in ["down", "tab", "enter"] { tab.press(key) }
  expect tab.texts(css(".further code")) == ["A: r = r"] and tab.is_focused(css(".pairing"))
  for key in ["tab", "tab", "enter"] { tab.press(key) }
  expect tab.count(css(".further")) == 0 and tab.is_focused(css(".pairing"))
}

test "pairs with long names fit a phone" {
  long = "a_very_long_name_for_a_column_that_would_not_fit_on_a_phone"
  rows = "p,{long}_q,{long}_r / 1,2,3"
  tab = open_a_and_b(rows, rows)
  wait(10s)  // The notices of the new tables would cover the dialog's footer.
  tab.resize(360, 740)
  tab.click("Preview B")
  tab.type("Columns to match B by", "p = p")
  add_pair(tab, "B", "A: {long}_q = {long}_q")
  tab.click("Add a pair for B")
  expect not tab.overflows_horizontally(css("dialog"))
  tab.click("Take this hop")
  tab.click("Add a pair for B")
  expect not tab.overflows_horizontally(css("html"))
}

test "a hop can match by another pair of columns" {
  tab = open_tab("/")
  paste_table(tab, "Towns", "town\nAyr\nEly\nRye")
  paste_table(tab, "Trips", "start,end\nAyr,Ely\nEly,Rye\nRye,Oban")
  tab.click("Hop to Towns")
  expect tab.texts(css(".rows td:last-child")) == ["Ayr", "Ely", "Rye"]
  tab.type("Columns to match Towns by", "end = town")
  expect tab.texts(css(".rows td:last-child")) == ["Ely", "Rye"]
}

test "a row that was kept unmatched has a blank part, beside a near miss from two tables" {
  tab = open_with([
    ("Results", "school,year / S1,2024 / S2,2025 / S3,2025"),
    ("Directory", "school,district / S1,D1 / S2,D2"),
    ("Grants", "district,year,grant / D1,2024,10 / d2,2025,20"),
  ])
  tab.click("Hop to Directory")
  tab.click("Keep unmatched rows")
  tab.click("Hop to Grants")
  add_pair(tab, "Grants", "Results: year = year")
  expect row_counts(tab) == ["3", "3", "1"]
  expect tab.texts(css("#hop-2 .misses li")) == [
    "D2 · 2025 differs from “d2 · 2025” by capitals (1 row)",
    "blank or missing code never matches (1 row)",
  ]
  tab.click("Match them")
  expect row_counts(tab) == ["3", "3", "2"]
}
