// What the page makes of columns whose names and small numbers overlap by chance.
import test_tabs { css, open_tab }
import ./helpers { ask, open_with, paste_table }

with test_tabs

const results = ("Results", "School ID,Pass rate / 1,81% / 2,74% / 3,90% / 4,66%")
const buses = ("Buses", "Route ID,Ward,On-time rate / 1,North,90% / 2,South,81% / 3,South,74%")
const directory = ("Directory", "School code,Ward / 1,North / 2,North / 3,South / 4,East")

test "one word in common makes no card and no route" {
  tab = open_with([results, buses])
  for (center, other) in [("Results", "Buses"), ("Buses", "Results")] {
    ask(tab, center, other)
    expect tab.texts(css(".answer"))
      == ["Not with these tables. No chain of likely matches leads from one to the other."]
    tab.click("Close")
    tab.click("Center {center}")
    expect tab.is_visible("{center} matches 0 tables") and tab.count(css(".choice")) == 0
    expect tab.texts(css(".coincidences button")) == [other]
  }
}

test "a route goes around a coincidence" {
  tab = open_with([results, buses, directory])
  ask(tab, "Results", "Buses")
  expect tab.texts(css(".answer"))
    == ["Yes, in 2 hops. They share no code, but other tables bridge the gap."]
  expect tab.texts(css(".route h3")) == ["Results → Directory → Buses"]
  expect tab.texts(css(".route p"))
    == ["With exact matching, it keeps 3 of 4 rows and makes 4. Sums would double count."]
}

test "a card proposes the real link, although a coincidence shares more codes" {
  schools = each(
    "Ward,Pass rate / North,81% / North,74% / South,90% / East,66%",
    "School ID,Ward / 1,North / 2,North / 3,South / 4,East",
  )
  tab = open_with([("Schools", schools), buses])
  expect tab.texts(css(".choice .via")) == ["Ward = Ward"]
  expect tab.texts(css(".outcome")) == ["4 → 4 rows"]
  expect tab.texts(css(".costs")) == ["1 lost · 1 repeated"]
  expect tab.texts(css(".caution")) == ["Sums would double count"]
}

test "a coincidence can be chosen for a hop, which outlasts a reload" {
  tab = open_with([results, buses])
  tab.click("Preview Buses")
  expect tab.texts(css("dialog option"))
    == ["School ID = Route ID (coincidence?)", "Pass rate = On-time rate (coincidence?)"]
  tab.type("Columns to match Buses by", "Pass rate = On-time rate (coincidence?)")
  tab.click("Take this hop")
  if each(false, true) { tab.reload() }
  expect tab.texts(css(".ledger dd")) == ["4", "−1", "+0", "3"]
  expect tab.texts(css(".rows td")).join(" ")
    == "1 81% 2 South 81% 2 74% 3 South 74% 3 90% 1 North 90%"
}

test "two files that number their rows in a column with no name aren't joined by it" {
  tab = open_tab("/")
  paste_table(tab, "Scores", ",school,score\n0,Oak,61\n1,Elm,72\n2,Ash,83\n3,Yew,55")
  paste_table(tab, "Trips", ",school,trips\n0,Ash,10\n1,Oak,20\n2,Elm,30\n3,Fir,5")
  tab.click("Include the portal")
  expect tab.texts(css(".choice .via")) == ["school = school"]
  expect tab.texts(css(".outcome")) == ["4 → 3 rows"]
}

test "prices make no card, although they would be long numbers without their points" {
  tab = open_tab("/")
  paste_table(tab, "Fares", "stop,fare\nMill,12.50\nQuay,13.75")
  paste_table(
    tab,
    "Meals",
    each("dish,price\nPie,12.50\nCod,13.75", "dish,sold\nPie,1250\nCod,1375"),
  )
  tab.click("Include the portal")
  expect tab.is_visible("Meals matches 0 tables")
  expect tab.texts(css(".coincidences button")) == ["Fares"]
}

test "small numbers with decimal commas make no card" {
  tab = open_tab("/")
  paste_table(tab, "Rain", "school;inches\nOak;1,5\nElm;2,5")
  paste_table(tab, "Fares", "stop;fare\nMill;1,5\nQuay;2,5")
  tab.click("Include the portal")
  expect tab.is_visible("Fares matches 0 tables")
  expect tab.texts(css(".coincidences button")) == ["Rain"]
}
