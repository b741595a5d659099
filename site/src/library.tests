// Every table in her list is still there after a reload, unless it's marked "Not saved".
import test_tabs { BrowserTab, css, open_tab, wait }
import ./views/pasting { paste_table }

with test_tabs

fn listed(tab: BrowserTab) -> List<Text> { tab.texts(css(".catalog li:has(.icon) strong")) }

fn marked(tab: BrowserTab) -> List<Text> {
  listed(tab).filter(name => tab.has_text("Center {name}", "Not saved"))
}

// Each is 979 KB, and a browser has room for five.
fn open_six_large_files() -> BrowserTab {
  tab = open_tab("/")
  files = List.filled_by(6, k => "Big{k}.csv")
  for k, file in files {
    rows = List.filled_by(10_000, i => "{k}-{i},{"x".repeat(90)}\n").join("")
    tab.add_file(file, "text/csv", "id,note\n{rows}".bytes)
  }

  tab.click("Add your own tables")
  tab.drop_files(css(".drop-zone"), files)

  // The other notices go by themselves.
  wait(1m)
  if tab.count("Dismiss") > 0 { tab.click("Dismiss") }
  tab
}

test "a table that fits is saved, even after one that didn't" {
  set_time_limit(3m)
  tab = open_six_large_files()
  paste_table(tab, "Small", "ward,n\nNorth,1")
  was_marked = marked(tab)
  tab.reload()
  expect listed(tab) == ["Big0", "Big1", "Big2", "Big3", "Big4", "Small"]
  expect was_marked == ["Big5"]
}

test "making room helps, although another tab has changed something" {
  set_time_limit(3m)
  tab = open_six_large_files()
  second = open_tab("/")
  second.click("Include the portal")
  for k in 0..5 { tab.click("Remove Big{k}") }
  paste_table(tab, "Small", "ward,n\nNorth,1")
  expect marked(tab).is_empty()
  tab.reload()
  expect listed(tab) == ["Big5", "Small"]
}
