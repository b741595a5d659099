// Hops that ignore punctuation.
import test_tabs { BrowserTab, css }
import ./helpers { ask, download_text, open_a_and_b, row_counts }

with test_tabs

fn rows_after(tab: BrowserTab) -> Text { row_counts(tab)[1] }

fn ticked(tab: BrowserTab) -> List<Text> { tab.texts(css(".settings label:has(:checked)")) }

test "postcodes are matched by the offer, and the box is one step of Undo and outlasts a reload" {
  tab = open_a_and_b(
    "postcode,n / AB1 2CD,1 / AB1 3EF,2 / AB2 4GH,3",
    "postcode,m / AB12CD,10 / AB1-3EF,20 / AB2 4GH,30",
  )
  tab.click("Hop to B")
  expect rows_after(tab) == "1" and ticked(tab).is_empty()
  expect tab.texts(css(".misses li")) == [
    "AB1 2CD differs from “AB12CD” by punctuation (1 row)",
    "AB1 3EF differs from “AB1-3EF” by punctuation (1 row)",
  ]
  expect tab.is_visible("2 more rows would match if punctuation were ignored.")
  tab.click("Match them")
  expect rows_after(tab) == "3" and ticked(tab) == ["Ignore punctuation"]
  expect tab.texts(css(".rows td"))[..4] == ["AB1 2CD", "1", "AB12CD", "10"]
  expect download_text(tab, :exact).lines()[1] == "AB1 2CD,1,AB12CD,10"
  tab.click("Undo")
  expect rows_after(tab) == "1"
  tab.click("Ignore punctuation")
  tab.reload()
  expect rows_after(tab) == "3" and ticked(tab) == ["Ignore punctuation"]
}

// Follows the first route from A to B, and returns the headline that it had.
fn ask_and_follow(tab: BrowserTab) -> Text {
  ask(tab, "A", "B")
  headline = tab.texts(css(".answer"))[0]
  tab.click("Follow route 1")
  headline
}

test "parcels get a card and a route, which both start out exact" {
  tab = open_a_and_b(
    "parcel,owner / 12-345-678,Ann / 12-345-679,Bo",
    "parcel,tax / 12345678,100 / 12345679,200",
  )
  expect tab.texts(css(".via")) == ["parcel = parcel"]
    and tab.texts(css(".outcome")) == ["2 → 0 rows"]
  expect ask_and_follow(tab) == "Only if you ignore punctuation."
  expect rows_after(tab) == "0"
  tab.click("Ignore punctuation")
  expect rows_after(tab) == "2"
}

// The rows after the hop with the box for punctuation alone, with the other alone, and with both.
fn rows_with_each(tab: BrowserTab, other: Str) -> List<Text> {
  tab.click("Ignore punctuation")
  alone = rows_after(tab)
  tab.click(other)
  both = rows_after(tab)
  tab.click("Ignore punctuation")
  [alone, rows_after(tab), both]
}

test "places that need capitals ignored too may be spellings, and aren't offered a match" {
  tab = open_a_and_b(
    "place,n / St. Ann's,1 / Kiln Fields,2",
    "place,m / ST ANNS,10 / Kilnfields,20",
  )
  expect ask_and_follow(tab) == "Only if you ignore capitals and punctuation."
  expect tab.texts(css(".misses li")) == [
    "St. Ann's may be a spelling of “ST ANNS” (1 row)",
    "Kiln Fields may be a spelling of “Kilnfields” (1 row)",
  ]
  expect not tab.is_visible("Match them")
  expect rows_with_each(tab, "Ignore capitals") == ["0", "0", "2"]
}

test "a lot's zeros still lead when there are dashes among them" {
  tab = open_a_and_b("lot,n / 00-12-B,5", "lot,m / 12B,7")
  expect ask_and_follow(tab) == "Only if you ignore leading zeros and punctuation."
  expect rows_with_each(tab, "Ignore leading zeros") == ["0", "0", "1"]
}

test "a row that now matches twice warns of double counting, and a plus sign still counts" {
  tab = open_a_and_b("road,n / A-1,5", "road,m / A1,7 / A#1,8 / A+1,9")
  tab.click("Hop to B")
  tab.click("Ignore punctuation")
  expect rows_after(tab) == "2"
  expect tab.texts(css(".double-count .example")) == ["n would add up to 10 in place of 5."]
  tab.click("1 row of B went unused")
  expect tab.texts(css("details li")) == ["A+1 isn't on the other side (1 row)"]
}

test "the box applies to every pair, and to the one that's offered" {
  tab = open_a_and_b(
    "school,year / S-1,2024/25 / S-1,2025/26",
    "school,year,n / S1,2024-25,4 / S1,2025-26,5",
  )
  tab.click("Hop to B")
  tab.type("Columns to match B by", "school = school")
  tab.click("Ignore punctuation")
  expect rows_after(tab) == "4"
  expect tab.texts(css(".mend p"))
    == ["Also matching by A: year = year would make 2 rows, with 0 unmatched."]
  tab.click("Add this pair")
  expect rows_after(tab) == "2"
  tab.click("Ignore punctuation")
  expect rows_after(tab) == "0"
}

test "codes that are nothing but punctuation match just as they do with the box off" {
  tab = open_a_and_b(
    "id,a / --,p / ...,q / -,r / ,s / NA,t",
    "id,b / --,u / #,v / -,w / ,x / N/A,y",
  )
  tab.click("Hop to B")
  if each(false, true) { tab.click("Ignore punctuation") }
  expect tab.texts(css(".rows td")) == ["--", "p", "--", "u"]
}

test "a trail that was saved before the box was there opens with the same rows, and with it off" {
  tab = open_a_and_b("id,a / S-1,p / s2,q", "id,b / S1,r / S2,s")
  tab.click("Hop to B")
  tab.click("Ignore capitals")
  saved = tab.stored(:session, "trail") else panic("the hop was saved")
  earlier = saved.replace(`,"ignores_punctuation":false`, "")
  expect not earlier.contains("punctuation")
  tab.store(:session, "trail", earlier)
  tab.reload()
  expect tab.texts(css(".rows td")) == ["s2", "q", "S2", "s"] and ticked(tab) == ["Ignore capitals"]
}

test "a link that needs punctuation ignored can be a coincidence, and come ahead of an exact one" {
  tab = open_a_and_b(
    "age_band,ward / 10-14,North / 15-19,North / 20-24,South",
    "stop,area / 1014,North / 1519,South / 2024,South",
  )
  expect tab.has_text(css(".choice"), "age_band = stop")
  expect tab.texts(css(".outcome")) == ["3 → 0 rows"]
}
