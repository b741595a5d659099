import test_tabs { css, open_tab }
import ./helpers { paste_table }

test "a search for a code ignores its zeros and capitals, but not its punctuation" with test_tabs {
  tab = open_tab("/")
  paste_table(tab, "Dots", "lot\n01.5A")
  paste_table(tab, "Digits", "lot\n15a")
  tab.click("Include the portal")
  for (search, found) in [("1.5a", "Dots"), ("015A", "Digits")] {
    tab.type("Find a table", search)
    expect tab.texts(css(".catalog strong")) == [found]
  }
}
