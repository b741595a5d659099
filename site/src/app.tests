// The page as a whole. The tests of each part are beside its own file.
import test_tabs { css, open_tab }

with test_tabs

test "a long trail fits a phone" {
  tab = open_tab("/")
  tab.resize(360, 740)
  for name in ["Bus stops", "Bus service", "Bus routes"] { tab.click("Hop to {name}") }
  for name in ["Rows", "Totals", "Compare"] {
    tab.click(name)
    expect not tab.overflows_horizontally(css("html"))
  }
}

test "the page stands up to random use" {
  set_time_limit(5m)
  tab = open_tab("/")
  tab.run_random_steps(150)
}
