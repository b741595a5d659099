// What the page makes of columns whose names and small numbers overlap by chance.
import test_tabs { BrowserTab, css, open_tab }
import ./pasting { paste_table }

with test_tabs

const results = "School ID,Pass rate\n1,81%\n2,74%\n3,90%\n4,66%"
const buses = "Route ID,Ward,On-time rate\n1,North,90%\n2,South,81%\n3,South,74%"
const directory = "School code,Ward\n1,North\n2,North\n3,South\n4,East"

// Centers a table, with Buses as the only other one.
fn open_beside_buses(title: Str, rows: Str) -> BrowserTab {
  tab = open_tab("/")
  paste_table(tab, title, rows)
  paste_table(tab, "Buses", buses)
  tab.click("Include the portal")
  tab.click("Center {title}")
  tab
}

fn ask(tab: BrowserTab, from: Str, to: Str) {
  tab.type("First table", from)
  tab.type("Second table", to)
  tab.click("Find a way")
}

test "one word in common makes no card and no route" {
  tab = open_beside_buses("Results", results)
  for (center, other) in [("Results", "Buses"), ("Buses", "Results")] {
    ask(tab, center, other)
    expect tab.texts(css(".answer"))
      == ["Not with these tables. No chain of likely matches leads from one to the other."]
    tab.click("Close")
    tab.click("Center {center}")
    expect tab.is_visible("{center} matches 0 tables") and tab.count(css(".choice")) == 0
    expect tab.texts(css(".coincidences button")) == [other]
  }
}

test "a route goes around a coincidence" {
  tab = open_beside_buses("Results", results)
  paste_table(tab, "Directory", directory)
  ask(tab, "Results", "Buses")
  expect tab.texts(css(".answer"))
    == ["Yes, in 2 hops. They share no code, but other tables bridge the gap."]
  expect tab.texts(css(".route h3")) == ["Results → Directory → Buses"]
  expect tab.texts(css(".route p"))
    == ["With exact matching, it keeps 3 of 4 rows and makes 4. Sums would double count."]
}

test "a card proposes the real link, although a coincidence shares more codes" {
  tab = open_beside_buses(
    "Schools",
    each(
      "Ward,Pass rate\nNorth,81%\nNorth,74%\nSouth,90%\nEast,66%",
      "School ID,Ward\n1,North\n2,North\n3,South\n4,East",
    ),
  )
  expect tab.texts(css(".choice .via")) == ["Ward = Ward"]
  expect tab.texts(css(".outcome")) == ["4 → 4 rows"]
  expect tab.texts(css(".costs")) == ["1 lost · 1 repeated"]
  expect tab.texts(css(".caution")) == ["Sums would double count"]
}

test "a coincidence can be chosen for a hop, which outlasts a reload" {
  tab = open_beside_buses("Results", results)
  tab.click("Preview Buses")
  expect tab.texts(css("dialog option"))
    == ["School ID = Route ID (coincidence?)", "Pass rate = On-time rate (coincidence?)"]
  tab.type("Columns to match Buses by", "Pass rate = On-time rate (coincidence?)")
  tab.click("Take this hop")
  if each(false, true) { tab.reload() }
  expect tab.texts(css(".ledger dd")) == ["4", "−1", "+0", "3"]
  expect tab.texts(css(".rows td")).join(" ")
    == "1 81% 2 South 81% 2 74% 3 South 74% 3 90% 1 North 90%"
}

test "two files that number their rows in a column with no name aren't joined by it" {
  tab = open_tab("/")
  paste_table(tab, "Scores", ",school,score\n0,Oak,61\n1,Elm,72\n2,Ash,83\n3,Yew,55")
  paste_table(tab, "Trips", ",school,trips\n0,Ash,10\n1,Oak,20\n2,Elm,30\n3,Fir,5")
  tab.click("Include the portal")
  expect tab.texts(css(".choice .via")) == ["school = school"]
  expect tab.texts(css(".outcome")) == ["4 → 3 rows"]
}

test "prices make no card, although they would be long numbers without their points" {
  tab = open_tab("/")
  paste_table(tab, "Fares", "stop,fare\nMill,12.50\nQuay,13.75")
  paste_table(
    tab,
    "Meals",
    each("dish,price\nPie,12.50\nCod,13.75", "dish,sold\nPie,1250\nCod,1375"),
  )
  tab.click("Include the portal")
  expect tab.is_visible("Meals matches 0 tables")
  expect tab.texts(css(".coincidences button")) == ["Fares"]
}

test "small numbers with decimal commas make no card" {
  tab = open_tab("/")
  paste_table(tab, "Rain", "school;inches\nOak;1,5\nElm;2,5")
  paste_table(tab, "Fares", "stop;fare\nMill;1,5\nQuay;2,5")
  tab.click("Include the portal")
  expect tab.is_visible("Fares matches 0 tables")
  expect tab.texts(css(".coincidences button")) == ["Rain"]
}
