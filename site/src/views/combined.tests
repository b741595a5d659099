import test_tabs { BrowserTab, css, open_tab }
import ./helpers { Download, download_rows, paste_table, press_download }

with test_tabs

test "the totals say which sums are right, short or double counted" {
  tab = open_tab("/")
  tab.click("Totals")
  expect tab.texts(css(".sums td"))[..6]
    == ["pupils_tested", "School results", "2,295", "2,295", "2,353", "misses rows"]
  tab.click("Center Neighborhoods")
  tab.click("Hop to Ward budgets")
  expect tab.texts(css(".sums td"))[5..] == [
    "is right", "annual_budget", "Ward budgets", "38,060,000", "14,650,000", "14,650,000",
    "double counts",
  ]
}

test "only the extra copies of a row are shaded" {
  tab = open_tab("/")
  expect tab.count(css(".copy")) == 0
  tab.click("Center Ward budgets")
  tab.click("Hop to Neighborhoods")
  expect tab.texts(css("td:first-child .copy")) == ["W-A", "W-A", "W-B", "W-B", "W-C", "W-D", "W-E"]
  expect tab.count(css(".copy")) == 21
}

test "a search narrows what's shown, but the download has every row" {
  tab = open_tab("/")
  tab.click("Hop to Bus stops")
  tab.type("Search the rows", "heron")
  test_tabs.wait(1s)
  expect tab.texts(css(".rows td"))[..6]
    == ["1132", "163", "71%", "1132", "Heron Point School", "152"]
  expect tab.count(css(".rows tbody tr")) == 1
  rows = download_rows(tab, :exact)
  expect rows.size == 33 and rows[0][0] == "0720"
}

test "the last page is left behind when the table shrinks" {
  tab = open_tab("/")
  tab.click("Hop to Kitchen inspections")
  tab.click(css("#hop-2 label", text: "Keep unmatched rows"))
  tab.click("Next page")
  expect tab.is_visible("26–26 of 26")
  tab.click("Undo")
  expect tab.is_visible("1–20 of 20")
}

test "the download for a spreadsheet protects its zeros" {
  tab = open_tab("/")
  expect download_rows(tab, :spreadsheet)[0][..3] == ["'0305", "153", "81%"]
}

// Each ward's outline is over 100 KB, and is looked up by 1,250 homes.
fn open_with_outlines() -> BrowserTab {
  tab = open_tab("/")
  wards = List.filled_by(8, at => "\nW{at},{at * 100},{at}{" 1.234567 2.345678".repeat(6_000)}")
  paste_table(tab, "Wards", "ward,budget,outline{wards.join("")}")
  paste_table(
    tab,
    "Homes",
    "ward,price{List.filled_by(10_000, at => "\nW{at % 8},{at % 4}").join("")}",
  )
  tab.click("Hop to Wards")
  tab
}

test "a download that's too large to make is refused, with the reason" {
  set_time_limit(2m)
  tab = open_with_outlines()
  press_download(tab, each(Download.all))
  expect tab.is_visible(
    "That would be over 200 MB, because long cells are repeated. Try a shorter trail, or leave out the long column."
  )
  expect tab.downloads().is_empty()
}
