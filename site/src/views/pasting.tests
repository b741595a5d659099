// Pastes whose quotation marks or tabs could be taken two ways.
import test_tabs { BrowserTab, css, open_tab }
import ./helpers { download_text, paste_table }

with test_tabs

fn open_alone(rows: Str) -> BrowserTab {
  tab = open_tab("/")
  paste_table(tab, "A", rows)
  tab.click("Start from here")
  tab
}

fn column(tab: BrowserTab, number: Int) -> List<Text> {
  tab.texts(css(".rows td:nth-child({number})"))
}

fn total(tab: BrowserTab) -> List<Text> {
  tab.click("Totals")
  tab.texts(css(".sums td"))
}

test "ditto marks above a source line don't swallow a row" {
  tab = open_alone(`id⇥ward⇥n / 1⇥North⇥5 / 2⇥"⇥6 / 3⇥"⇥7 / 4⇥South⇥8 / Source: council`)
  expect column(tab, 2) == ["North", `"`, `"`, "South", ""]
  expect total(tab) == ["n", "A", "26", "26", "26", "is right"]
}

test "nor do ditto marks at the ends of their lines" {
  tab = open_alone(`id⇥n⇥ward / 1⇥5⇥North / 2⇥6⇥" / 3⇥7⇥" / Source: council`)
  expect column(tab, 3) == ["North", `"`, `"`, ""]
  expect total(tab) == ["n", "A", "18", "18", "18", "is right"]
}

test "a quoted cell of two lines can follow ditto marks" {
  tab = open_alone(`id⇥ward⇥n / 1⇥North⇥5 / 2⇥"⇥6 / 3⇥"⇥7 / 4⇥"South / East"⇥8`)
  expect total(tab) == ["n", "A", "26", "26", "26", "is right"]
  expect download_text(tab, :exact).split_text("\r\n")[1..]
    == ["1,North,5", `2,"""",6`, `3,"""",7`, "4,\"South\nEast\",8", ""]
}

test "CSV that's padded with tabs has no commas in its codes" {
  tab = open_alone("id,⇥n / 007,⇥2 / 008,⇥3")
  expect tab.texts(css(".center li")) == ["id", "n"]
  paste_table(tab, "B", "id,m\n007,5\nK,6")
  tab.click("Center A")
  tab.click("Hop to B")
  expect download_text(tab, :spreadsheet).replace(`"`, "").lines()[1..] == ["'007,2,'007,5"]
}

test "a spreadsheet's column name may still end in a comma" {
  tab = open_alone("Name,⇥n / Ash⇥2 / Elm, S⇥3")
  expect tab.texts(css(".center li")) == ["Name,", "n"] and column(tab, 1) == ["Ash", "Elm, S"]
}
