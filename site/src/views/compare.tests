import test_tabs { css, open_tab, role }
import ./helpers { paste_table }

with test_tabs

test "school results can be compared with bus service" {
  tab = open_tab("/")
  tab.click("Compare")
  tab.click("Hop to Bus stops")
  tab.click("Hop to Bus service")
  expect tab.count(css(".dot")) == 12
  expect tab.has_text(css(".finding"), "12 of the 22 rows could be plotted")
  expect tab.has_text(css(".finding"), "The correlation is 0.75,")

  // The axes run from 0 to 400 and from 60 to 90.
  dot = css(`[aria-label="Waterwheel School: average pass_rate 72, total weekday_trips 108"]`)
  expect tab.texts(css(".tick.across")) == ["0", "100", "200", "300", "400"]
  expect tab.texts(css(".tick.up")) == ["60", "70", "80", "90"]
  expect tab.attribute(dot, "style") == "left: 27%; bottom: 40%;"
}

test "the measures and the dots can be chosen" {
  tab = open_tab("/")
  tab.click("Center Neighborhoods")
  tab.click("Hop to Ward budgets")
  tab.click("Compare")
  expect tab.count(css(".dot")) == 12
  tab.type("A dot for each row of", "Ward budgets")
  tab.type("Up the side", "total annual_budget (Ward budgets)")
  expect tab.count(css(".dot")) == 5
  expect tab.count(css(`[aria-label^="Imogen Achebe: total annual_budget 4,820,000,"]`)) == 1
}

test "one column of numbers isn't enough" {
  tab = open_tab("/")
  tab.click("Center Dog names")
  tab.click("Start from here")
  tab.click("Compare")
  expect tab.is_visible("A comparison needs two columns of numbers. Hop to a table that has more.")
}

test "a fare that never varies has no correlation, however it's averaged" {
  tab = open_tab("/")
  paste_table(tab, "Fares", "site,fare\nA,0.1\nB,0.1\nB,0.1\nC,0.1\nC,0.1\nC,0.1")
  paste_table(tab, "Sites", "site,people\nA,1\nB,2\nC,9")
  tab.click("Hop to Fares")
  tab.click("Compare")
  tab.type("Along the bottom", "average fare (Fares)")
  expect tab.texts(css(".finding"))
    == ["3 of the 3 rows could be plotted, and no dot counts a row twice."]
}

test "the keyboard can find out which row a dot is" {
  tab = open_tab("/")
  tab.click("Compare")
  tab.focus("A dot for each row of")
  tab.press("tab")
  expect tab.count(css(".dot:focus")) == 1
  expect tab.texts(role(:tooltip)) == [tab.attribute(css(".dot:focus"), "aria-label") else ""]
}

test "the keyboard reaches every tooltip, and takes one Tab to pass them" {
  tab = open_tab("/")
  tab.click("Compare")
  tab.type("A dot for each row of", each("School results", "School directory"))
  tab.focus("A dot for each row of")
  tab.press("tab")
  count = tab.count(css("[data-tip]"))
  var reached = List<Text>()
  for step in 0..2 * count {
    reached.push(tab.attribute(css("[data-tip]:focus"), "data-tip") else "")
    tab.press(if step < count { "right" } else { "left" })
  }

  expect Set.of(reached).size == count > 1 and reached[count..] == reached[..count].reversed()
  tab.press("tab")
  expect tab.count(css("[data-tip]:focus")) == 0
}
