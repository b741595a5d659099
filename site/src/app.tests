// The page as a whole. The tests of each part are beside its own file.
import test_tabs { css, open_tab }

with test_tabs

test "a long trail fits a phone" {
  tab = open_tab("/")
  tab.resize(360, 740)
  for name in ["Bus stops", "Bus service", "Bus routes"] { tab.click("Hop to {name}") }
  for name in ["Rows", "Totals", "Compare"] {
    tab.click(name)
    expect not tab.overflows_horizontally(css("html"))
  }
}

test "the page stands up to random use" {
  set_time_limit(5m)
  tab = open_tab("/")
  tab.run_random_steps(150)
}

test "the example in README.md runs as it's shown" {
  tab = open_tab("/")
  tab.click("Add your own tables")
  tab.type("Name", "Buses")
  tab.paste("Rows", "school,route\n011,Red\n011,Blue\n12,Red\n013,Green")
  tab.click("Add, then paste another")
  tab.type("Name", "Schools")
  tab.paste("Rows", "school,pupils\n011,120\n012,90\n013,60")
  tab.click("Add")
  expect tab.texts(css(".center h3")) == ["Schools"] and tab.texts(css(".choice h3")) == ["Buses"]
  expect tab.texts(css(".outcome")) == ["3 → 3 rows"]
  expect tab.texts(css(".costs")) == ["1 lost · 1 repeated"]
  tab.click("Hop to Buses")
  expect tab.texts(css(".ledger dd")) == ["3", "−1", "+1", "3"]
  expect tab.texts(css(".misses li")) == ["012 differs from “12” by leading zeros (1 row)"]
  expect tab.texts(css(".double-count p")) == [
    "This hop repeats 1 row of your trail. Adding up their numbers would double count.",
    "pupils would add up to 300 in place of 180.",
  ]
  tab.click("Match them")
  expect tab.texts(css(".ledger dd")) == ["3", "−0", "+1", "4"] and tab.is_visible("1–4 of 4")
}
