import test_tabs { css, open_tab }
import ./helpers { paste_table }

with test_tabs

test "a search for a code ignores its zeros and capitals, but not its punctuation" {
  tab = open_tab("/")
  paste_table(tab, "Dots", "lot\n01.5A")
  paste_table(tab, "Digits", "lot\n15a")
  tab.click("Include the portal")
  for (search, found) in [("1.5a", "Dots"), ("015A", "Digits")] {
    tab.type("Find a table", search)
    expect tab.texts(css(".catalog strong")) == [found]
  }
}

test "the catalog finds tables by name, column or code" {
  tab = open_tab("/")
  expect tab.count(css(".catalog li")) == 12
  tab.type("Find a table", "bus s")
  expect tab.texts(css(".catalog li small")) == ["26 rows · 5 links", "42 rows · 3 links"]
  tab.type("Find a table", "councilor")
  expect tab.texts(css(".catalog strong")) == ["Ward budgets"]
  tab.type("Find a table", "w-a")
  expect tab.texts(css(".catalog strong")) == ["Neighborhoods", "Ward budgets"]
  tab.type("Find a table", "zeppelins")
  expect tab.is_visible("No table here has that.")
}
