// The combined table's rows, totals and downloads.
import test_tabs { css, open_tab }
import ./helpers { download_rows, download_text, paste_table }

with test_tabs

test "the totals say which sums are right, short or double counted" {
  tab = open_tab("/")
  tab.click("Totals")
  expect tab.texts(css(".sums td"))[..6]
    == ["pupils_tested", "School results", "2,295", "2,295", "2,353", "misses rows"]
  tab.click("Center Neighborhoods")
  tab.click("Hop to Ward budgets")
  expect tab.texts(css(".sums td"))[5..] == [
    "is right", "annual_budget", "Ward budgets", "38,060,000", "14,650,000", "14,650,000",
    "double counts",
  ]
}

test "only the extra copies of a row are shaded" {
  tab = open_tab("/")
  expect tab.count(css(".copy")) == 0
  tab.click("Center Ward budgets")
  tab.click("Hop to Neighborhoods")
  expect tab.texts(css("td:first-child .copy")) == ["W-A", "W-A", "W-B", "W-B", "W-C", "W-D", "W-E"]
  expect tab.count(css(".copy")) == 21
}

test "a search narrows what's shown, but the download has every row" {
  tab = open_tab("/")
  tab.click("Hop to Bus stops")
  tab.type("Search the rows", "heron")
  test_tabs.wait(1s)
  expect tab.texts(css(".rows td"))[..6]
    == ["1132", "163", "71%", "1132", "Heron Point School", "152"]
  expect tab.count(css(".rows tbody tr")) == 1
  rows = download_rows(tab, :exact)
  expect rows.size == 33 and rows[0][0] == "0720"
}

test "the last page is left behind when the table shrinks" {
  tab = open_tab("/")
  tab.click("Hop to Kitchen inspections")
  tab.click(css("#hop-2 label", text: "Keep unmatched rows"))
  tab.click("Next page")
  expect tab.is_visible("26–26 of 26")
  tab.click("Undo")
  expect tab.is_visible("1–20 of 20")
}

test "the download for a spreadsheet protects its zeros" {
  tab = open_tab("/")
  expect download_rows(tab, :spreadsheet)[0][..3] == ["'0305", "153", "81%"]
}

test "a sum that skips a cell says so" {
  tab = open_tab("/")
  paste_table(tab, "Refunds", "shop,cost\nA,1.50\nB,2\nC,(3)\nD,")
  tab.click("Start from here")
  tab.click("Totals")
  expect tab.texts(css(".sums td"))[2..] == ["3.50", "3.50", "3.50", "skips 1 unreadable cell"]
}

// 10,000 rows and nearly 1 MB, in which each of the codes is on `copies` rows.
fn largest_table(prefix: Str, copies: Int) -> Text {
  var rows = "code" + List.filled_by(12, column => ",{prefix}{column}").join("")
  for row in 0..10_000 {
    rows.add("\nC{row / copies}")
    for column in 0..12 {
      rows.add(",{(row * 7919 + column * 104_729 + copies) % 999_983}")
    }
  }

  rows
}

test "the largest tables make the largest combined table" {
  set_time_limit(120s)
  tab = open_tab("/")
  paste_table(tab, "Fives", largest_table("a", 5))
  paste_table(tab, "More fives", largest_table("b", 5))
  tab.click("Preview Fives")
  tab.type("Columns to match Fives by", "code = code")
  tab.click("Take this hop")
  expect tab.texts(css(".ledger dd")) == ["10,000", "−0", "+40,000", "50,000"]
  expect tab.is_visible("1–25 of 50,000")
  expect download_text(tab, :exact).lines().size == 1 + 50_000
}

test "a table's numbers sort by their values" {
  tab = open_tab("/")
  tab.click("Center Dog names")
  tab.click("See its rows")
  tab.click(css("th button", text: "licenses"))
  expect tab.texts(css("dialog td:last-child")) == ["7", "45", "61", "83", "97", "104"]
}

test "a missing code sorts before every amount, and a blank goes last either way" {
  tab = open_tab("/")
  paste_table(tab, "Grants", `school,grant / S1,950 / S2,N/A / S3,"1,200" / S4, / S5,12.50`)
  tab.click("Start from here")
  for order in ["S2 S5 S1 S3 S4", "S3 S1 S5 S2 S4"] {
    tab.click(css("th button", text: "grant"))
    expect tab.texts(css(".rows td:first-child")).join(" ") == order
  }
}
