// Tables that hold each ward's outline, which is a long cell that a trail repeats.
import test_tabs { BrowserTab, css, open_tab }
import ./helpers { paste_table }

with test_tabs

fn wards(column: Str, count: Int, copies: Int, extra: Int) -> Text {
  points = " 1.234567 2.345678".repeat(copies)
  rows = List.filled_by(count, i => "\n{i}{points},W{i},{1000 * i + extra}")
  "outline,ward,{column}{rows.join("")}"
}

fn hop_from_homes(tab: BrowserTab, ward_count: Int) {
  rows = List.filled_by(10_000, i => "\nW{i % ward_count},{i % 4}")
  paste_table(tab, "Homes", "ward,price{rows.join("")}")
  tab.click("Include the portal")
  tab.click("Hop to Wards")
}

test "a hop by a long cell can be previewed, taken, reloaded and removed" {
  set_time_limit(2m)
  tab = open_tab("/")
  paste_table(tab, "Wards", wards("budget", 3, 16_000, 13))
  paste_table(tab, "People", wards("population", 3, 16_000, 17))
  hop_from_homes(tab, 3)
  expect tab.texts(css(".outcome")) == ["10,000 → 10,000 rows"]
  expect tab.has_text(css(".choice", showing: "People"), "outline = outline")
  tab.click("Preview People")
  expect tab.texts(css("dialog .ledger dd")) == ["10,000", "−0", "+0", "10,000"]
  tab.click("Close")
  tab.click("Hop to People")
  expect tab.is_visible("1–25 of 10,000") and tab.count(css("#hop-2 .double-count")) == 1
  tab.reload()
  expect tab.texts(css(".crumbs button")) == ["Homes 10,000", "Wards 10,000", "People 10,000"]
  tab.click("Remove the hop to People")
  expect tab.texts(css(".crumbs button")) == ["Homes 10,000", "Wards 10,000"]
}

test "the combined table sorts by a long cell" {
  set_time_limit(1m)
  tab = open_tab("/")
  paste_table(tab, "Wards", wards("budget", 8, 1000, 13))
  hop_from_homes(tab, 8)
  for first in ["W0", "W7"] {
    tab.click(css("th button", text: "outline"))
    expect tab.texts(css(".rows td:first-child")) == List.filled(25, Text(first))
  }
}
