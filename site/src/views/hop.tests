// What one hop matches, and what the page says of it before and after it's taken.
import test_tabs { css, open_tab }
import ./helpers { ask, open_a_and_b, paste_table, row_counts }

with test_tabs

test "pasted tables join, but not on their blanks or across a zero" {
  tab = open_tab("/")
  paste_table(tab, "Owners", "pet_id\towner\n07\tAda\n8\tBo\n\tCy")
  paste_table(tab, "Pets", "pet_id,pet\n7,Rex\n8,Tom\n,Stray")
  tab.click("Include the portal")
  expect tab.texts(css(".catalog strong")) == ["Owners", "Pets"]
  tab.click("Hop to Owners")
  expect tab.texts(css(".rows td")) == ["8", "Tom", "8", "Bo"]
  tab.click("Ignore leading zeros")
  tab.reload()
  expect tab.texts(css(".rows td")) == ["7", "Rex", "07", "Ada", "8", "Tom", "8", "Bo"]
}

test "cells with nothing to see in them are blanks" {
  tab = open_tab("/")
  paste_table(tab, "Owners", "pet_id,owner\n\u{200b},Ada\n8,Bo")
  paste_table(tab, "Pets", "pet_id,pet\n\u{200b},Stray\n8,Tom")
  tab.click("Hop to Owners")
  expect tab.texts(css(".rows td")) == ["8", "Tom", "8", "Bo"]
  expect tab.texts(css(".misses li")) == ["blank or missing code never matches (1 row)"]
}

test "a hop that's too large is counted and refused, whether it's new or revised" {
  tab = open_tab("/")
  paste_table(tab, "Big", "kind" + "\nx".repeat(250))
  paste_table(tab, "Loud", "kind" + "\nX".repeat(250))
  tab.click("Hop to Big")
  expect row_counts(tab) == ["250", "0"] and tab.is_visible("No rows are left.")
  tab.click("Ignore capitals")
  expect tab.is_visible("That would make over 50,000 rows, so your trail is unchanged.")
  expect not tab.is_checked("Ignore capitals")
  tab.click("Remove the hop to Big")
  tab.click("Preview Big")
  tab.click("Match them")
  expect tab.texts(css(".ledger dd"))[3] == "62,500" and tab.is_disabled("Take this hop")
  expect tab.count(css(".double-count")) == 1
}

test "an offer to match more rows names just what it would ignore" {
  (code, difference, ignored) = each(
    ("07a", "leading zeros", (true, false)),
    ("7A", "capitals", (false, true)),
    ("07A", "leading zeros and capitals", (true, true)),
  )
  tab = open_tab("/")
  paste_table(tab, "Owners", "pet\n7a")
  paste_table(tab, "Pets", "pet\n{code}")
  tab.click("Hop to Owners")
  expect tab.is_visible("1 more row would match if {difference} were ignored.")
  tab.click("Match them")
  expect (tab.is_checked("Ignore leading zeros"), tab.is_checked("Ignore capitals")) == ignored
  expect tab.texts(css(".rows td")) == [code, "7a"]
}

test "a preview names the codes that fail, and keeps zeros until it's told not to" {
  tab = open_tab("/")
  tab.click("Preview Bus stops")
  expect tab.texts(css("dialog .ledger dd")) == ["20", "−8", "+21", "33"]
  tab.click(css("dialog .misses button"))
  expect tab.texts(css("dialog .misses li")) == [
    "012 differs from “12” by leading zeros (2 rows)",
    "045 differs from “45” by leading zeros (2 rows)",
    "027 differs from “27” by leading zeros (1 row)",
    "083 differs from “83” by leading zeros (1 row)",
    "190 isn't on the other side (1 row)",
    "blank or missing code never matches (1 row)",
  ]
  expect tab.texts(css("dialog .repeats li"))[0] == "104 3 × 4 = 12 rows"
  expect tab.is_visible("9 rows of Bus stops went unused")
  expect tab.is_visible("6 more rows would match if leading zeros were ignored.")
  tab.click("Match them")
  expect tab.texts(css("dialog .ledger dd")) == ["20", "−2", "+28", "46"]
  tab.click("Take this hop")
  expect tab.count(css("dialog")) == 0 and tab.is_visible("1–25 of 46")
}

test "a preview that's closed changes nothing, and starts afresh" {
  tab = open_tab("/")
  tab.click("Preview Bus stops")
  tab.click("Match them")
  tab.press("escape")
  expect tab.is_disabled("Undo")
  tab.click("Preview Bus stops")
  expect tab.texts(css("dialog .ledger dd"))[3] == "33"
}

test "a hop warns of repeats even when its row count doesn't change" {
  tab = open_tab("/")
  tab.click("Preview Kitchen inspections")
  expect tab.texts(css("dialog .ledger dd")) == ["20", "−6", "+6", "20"]
  expect tab.texts(css("dialog .double-count p")) == [
    "This hop repeats 6 rows of your trail. Adding up their numbers would double count.",
    "pupils_tested would add up to 2,571 in place of 1,752.",
  ]
}

test "a route, a failed code and an offer each try the differences in their own order" {
  tab = open_a_and_b("ward / 01A", "ward / 1a / 0-1A")
  ask(tab, "A", "B")
  expect tab.texts(css(".answer")) == ["Only if you ignore punctuation."]
  tab.click("Close")
  tab.click("Hop to B")
  expect tab.texts(css(".misses li")) == ["01A differs from “0-1A” by punctuation (1 row)"]
  expect tab.texts(css(".rescue p"))
    == ["1 more row would match if leading zeros and capitals were ignored."]
  tab.click("Ignore leading zeros")
  expect tab.texts(css(".misses li")) == ["01A differs from “1a” by capitals (1 row)"]
  expect tab.texts(css(".rescue p")) == ["1 more row would match if capitals were ignored."]
}

test "four failed codes are listed at first, and twenty more at each press" {
  codes = List.filled_by(31, at => "K{at}")
  tab = open_a_and_b("id / {codes.join(" / ")}", "id / K0")
  tab.click("Hop to B")
  expect tab.texts(css(".misses code")) == codes[1..=4]
  tab.click("and 26 more")
  expect tab.texts(css(".misses code")) == codes[1..=24] and tab.is_visible("and 6 more")
}
