// Tables that hold each ward's outline, which is a long cell that a trail repeats.
import test_tabs { BrowserTab, css, open_tab }
import ../rules/samples { homes_csv, outline, wards_csv }
import ./helpers { Download, paste_table, press_download }

with test_tabs

fn outlines(count: Int, points: Int) -> List<Text> {
  List.filled_by(count, at => outline("{at}", points: points))
}

fn hop_from_homes(tab: BrowserTab, ward_count: Int) {
  paste_table(tab, "Homes", homes_csv(ward_count))
  tab.click("Include the portal")
  tab.click("Hop to Wards")
}

test "a hop by a long cell can be previewed, taken, reloaded and removed" {
  set_time_limit(2m)
  tab = open_tab("/")
  paste_table(tab, "Wards", wards_csv(outlines(3, 16_000)))
  paste_table(tab, "People", wards_csv(outlines(3, 16_000), amount: "population", least: 17))
  hop_from_homes(tab, 3)
  expect tab.texts(css(".outcome")) == ["10,000 → 10,000 rows"]
  expect tab.has_text(css(".choice", showing: "People"), "outline = outline")
  tab.click("Preview People")
  expect tab.texts(css("dialog .ledger dd")) == ["10,000", "−0", "+0", "10,000"]
  tab.click("Close")
  tab.click("Hop to People")
  expect tab.is_visible("1–25 of 10,000") and tab.count(css("#hop-2 .double-count")) == 1
  tab.reload()
  expect tab.texts(css(".crumbs button")) == ["Homes 10,000", "Wards 10,000", "People 10,000"]
  tab.click("Remove the hop to People")
  expect tab.texts(css(".crumbs button")) == ["Homes 10,000", "Wards 10,000"]
}

test "the combined table sorts by a long cell" {
  set_time_limit(1m)
  tab = open_tab("/")
  paste_table(tab, "Wards", wards_csv(outlines(8, 1000)))
  hop_from_homes(tab, 8)
  for first in ["W0", "W7"] {
    tab.click(css("th button", text: "outline"))
    expect tab.texts(css(".rows td:first-child")) == List.filled(25, Text(first))
  }
}

// Each ward's outline is over 100 KB, and is looked up by 1,250 homes.
test "a download that's too large to make is refused, with the reason" {
  set_time_limit(2m)
  tab = open_tab("/")
  paste_table(tab, "Wards", wards_csv(outlines(8, 6_000)))
  hop_from_homes(tab, 8)
  press_download(tab, each(Download.all))
  expect tab.is_visible(
    "That would be over 200 MB, because long cells are repeated. Try a shorter trail, or leave out the long column."
  )
  expect tab.downloads().is_empty()
}
