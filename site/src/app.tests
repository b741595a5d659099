import test_tabs { css, open_tab }

with test_tabs

test "the catalog finds tables by name, column or code" {
  tab = open_tab("/")
  expect tab.count(css(".catalog li")) == 12
  tab.type("Find a table", "bus s")
  expect tab.texts(css(".catalog li small")) == ["26 rows · 5 links", "42 rows · 3 links"]
  tab.type("Find a table", "councilor")
  expect tab.texts(css(".catalog strong")) == ["Ward budgets"]
  tab.type("Find a table", "w-a")
  expect tab.texts(css(".catalog strong")) == ["Neighborhoods", "Ward budgets"]
  tab.type("Find a table", "zeppelins")
  expect tab.is_visible("No table here has that.")
}

test "a table's numbers sort by their values" {
  tab = open_tab("/")
  tab.click("Center Dog names")
  tab.click(css("th button", text: "licenses"))
  expect tab.texts(css("td:last-child")) == ["7", "45", "61", "83", "97", "104"]
}
