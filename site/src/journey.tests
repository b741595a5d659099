// Nothing that she has put into a trail is lost by looking around, by a reload, or because one of
// its tables is away for a while.
import random
import test_tabs { BrowserTab, css, open_tab }
import ./views/helpers { open_with, paste_table, row_counts }

with test_tabs

const on_trail: List<Text> = ["Ants", "Bees", "Cows"]
const whole_trail: List<Text> = ["Ants 1", "Bees 2", "Cows 4"]

// The last hop only finds its rows with capitals ignored. Dogs is off the trail.
fn open_on_trail() -> BrowserTab {
  tab = open_with([
    ("Ants", "site / Oak"),
    ("Bees", "site / Oak / Oak"),
    ("Cows", "site / OAK / OAK"),
    ("Dogs", "site / Oak"),
  ])
  tab.click("Hop to Bees")
  tab.click("Hop to Cows")
  tab.click(css("#hop-2 label", text: "Ignore capitals"))
  expect tab.texts(css(".crumbs button")) == whole_trail
  tab
}

type Look = center | preview | ask | add

fn look_around(tab: BrowserTab, gone: Str, look: Look, choice: Int) {
  match look {
    :center => tab.click("Center {(on_trail.filter(name => name != gone) + ["Dogs"])[choice]}")
    :preview => {
      tab.click("Center Dogs")
      tab.click("Preview {on_trail.filter(name => name != gone)[1]}")
      tab.click("Close")
    }
    :ask => {
      tab.click("Find a way")
      tab.click("Close")
    }
    :add => paste_table(tab, "Eels", "pond\nMill")
  }
}

test "looking around doesn't change a trail, whichever of its tables is away" {
  set_time_limit(2m)
  (gone, seed) = (each(on_trail), each(0..2))
  var rng = random.new(seed), looks: List<Look> = Look.all
  rng.shuffle(edit looks)
  tab = open_on_trail()
  tab.click("Remove {gone}")
  for look in looks { look_around(tab, gone, look, rng.below(3)) }
  tab.click("Put it back")
  expect tab.texts(css(".crumbs button")) == whole_trail
}

test "Undo brings back the whole of a trail that was changed while a table was away" {
  set_time_limit(2m)
  gone = each(on_trail)
  tab = open_on_trail()
  tab.click("Remove {gone}")
  tab.click("Center {if gone == "Ants" { "Bees" } else { "Ants" }}")
  tab.click(each("Hop to Dogs", "Start from here"))
  tab.click("Put it back")
  tab.click("Undo")
  expect tab.texts(css(".crumbs button")) == whole_trail
}

test "removing a table cuts the trail, and putting it back mends it" {
  tab = open_tab("/")
  paste_table(tab, "Pools", "area_code\n104")
  tab.click("Center School directory")
  tab.click("Hop to Pools")
  tab.click("Remove Pools")
  expect row_counts(tab) == ["22", "20"]
  expect tab.is_visible("Your trail was cut short, because one of its tables is gone.")
  tab.click("Put it back")
  expect row_counts(tab) == ["22", "20", "3"]
}

test "a trail comes back with the portal, although she has looked elsewhere" {
  tab = open_tab("/")
  tab.click("Hop to Bus stops")
  paste_table(tab, "Pools", "pool\nLido")
  tab.click("Include the portal")
  tab.click("Center Pools")
  tab.click("Include the portal")
  expect row_counts(tab) == ["22", "20", "33"]
}

test "looking off the trail keeps it, and hopping from there can be undone" {
  tab = open_tab("/")
  tab.click("Center Ward budgets")
  expect tab.count(css(".rows tbody tr")) == 20
  tab.click("Hop to Neighborhoods")
  expect tab.count(css(".rows tbody tr")) == 12
  tab.click("Undo")
  expect tab.count(css(".rows tbody tr")) == 20 and tab.is_disabled("Undo")
}

test "the trail and the center outlast a reload" {
  tab = open_tab("/")
  tab.click("Hop to Street trees")
  tab.click("Center Dog names")
  tab.reload()
  expect tab.is_visible("Dog names matches 0 tables") and tab.count(css(".rows tbody tr")) == 19
}

test "hopping works when the browser can't save anything" {
  tab = open_tab("/")
  tab.set_storage_full(true)
  tab.click("Hop to Street trees")
  expect tab.count(css(".rows tbody tr")) == 19
}
