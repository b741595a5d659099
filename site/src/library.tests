// Her list of tables. Every one is still there after a reload, unless it's marked "Not saved".
import json
import random
import test_tabs { BrowserTab, css, open_tab, wait }
import ./views/helpers { paste_table }

with test_tabs

fn listed(tab: BrowserTab) -> List<Text> { tab.texts(css(".catalog li:has(.icon) strong")) }

fn marked(tab: BrowserTab) -> List<Text> { tab.texts(css(".catalog li:has(.badge) strong")) }

// Each is 979 KB, and a browser has room for five.
fn open_six_large_files() -> BrowserTab {
  tab = open_tab("/")
  files = List.filled_by(6, k => "Big{k}.csv")
  for k, file in files {
    rows = List.filled_by(10_000, i => "{k}-{i},{"x".repeat(90)}\n").join("")
    tab.add_file(file, "text/csv", "id,note\n{rows}".bytes)
  }

  tab.click("Add your own tables")
  tab.drop_files(css(".drop-zone"), files)

  // The other notices go by themselves.
  wait(1m)
  if tab.count("Dismiss") > 0 { tab.click("Dismiss") }
  tab
}

test "a table that fits is saved, even after one that didn't" {
  set_time_limit(3m)
  tab = open_six_large_files()
  paste_table(tab, "Small", "ward,n\nNorth,1")
  was_marked = marked(tab)
  tab.reload()
  expect listed(tab) == ["Big0", "Big1", "Big2", "Big3", "Big4", "Small"]
  expect was_marked == ["Big5"]
}

test "making room helps, although another tab has changed something" {
  set_time_limit(3m)
  tab = open_six_large_files()
  second = open_tab("/")
  second.click("Include the portal")
  for k in 0..5 { tab.click("Remove Big{k}") }
  paste_table(tab, "Small", "ward,n\nNorth,1")
  expect marked(tab).is_empty()
  tab.reload()
  expect listed(tab) == ["Big5", "Small"]
}

test "a table that wasn't saved is saved when she comes back from making room elsewhere" {
  tab = open_tab("/")
  tab.set_storage_full(true)
  paste_table(tab, "One", "a\n1")
  expect tab.is_visible("One couldn't be saved on this device, so a reload will lose it.")
  tab.hide()
  tab.set_storage_full(false)
  expect marked(tab) == ["One"] and tab.texts(css(".catalog .badge")) == ["Not saved"]
  tab.show()
  expect marked(tab).is_empty()
  tab.reload()
  expect listed(tab) == ["One"]
}

test "a removal that the browser refuses is reported, and is saved with her next change" {
  tab = open_tab("/")
  paste_table(tab, "One", "a\n1")
  tab.set_storage_full(true)
  tab.click("Remove One")
  expect tab.is_visible("That change couldn't be saved on this device, so a reload will lose it.")
  expect listed(tab).is_empty()
  tab.set_storage_full(false)
  paste_table(tab, "Two", "a\n2")
  tab.reload()
  expect listed(tab) == ["Two"]
}

test "a tab that missed another's save doesn't erase it" {
  tab = open_tab("/")
  tab.store(:local, "tables", `{"tables":[{"id":"a","name":"One","text":"a\n1"}]}`, is_heard: false)
  paste_table(tab, "Two", "a\n2")
  tab.reload()
  expect listed(tab) == ["One", "Two"]
}

test "saved text that can't be read is set aside by the next save" {
  tab = open_tab("/")
  tab.store(:local, "tables", "[garbled")
  paste_table(tab, "One", "a\n1")
  tab.reload()
  expect listed(tab) == ["One"] and tab.stored(:local, "tables.unread") == "[garbled"
}

// A table's size is in thousands of characters. The test leaves the browser room for three, and for
// the ids and names of as many tables as it can add.
const room = 3

type Deed = add | remove | remove_and_put_back | switch_portal | reload

test "whatever two tabs do in little room, a reload loses just the tables that don't fit" {
  set_time_limit(2m)
  var rng = random.new(each(0..4)), deeds: List<Deed> = Deed.all[..] + Deed.all + [:add, :add]
  rng.shuffle(edit deeds)
  (tabs, witness) = ([open_tab("/"), open_tab("/")], open_tab("/"))
  witness.store(:local, "ballast", "x".repeat(5 * 1024 * 1024 - room * 1000 - 900))
  var sizes = Map<Text, Int>()
  for turn, deed in [Deed.add, :add, :add] + deeds {
    which = rng.below(2)
    (tab, other) = (tabs[which], tabs[1 - which])
    names = listed(tab)
    if names.is_empty() and deed != :add { continue }
    match deed {
      :add => {
        size = rng.below(room + 2)
        paste_table(tab, "T{turn}", "a\n1" + "x".repeat(size * 1000))
        sizes["T{turn}"] = size
      }
      :remove | :remove_and_put_back => {
        name = names[rng.below(names.size)]
        tab.click("Remove {name}")
        if deed == :remove { _ = sizes.swap_remove(name) } else { tab.click("Put it back") }
      }
      :switch_portal => tab.click("Include the portal")
      :reload => {
        lost = marked(tab)
        sizes.retain((name, _) => not lost.has(name))
        tab.reload()
      }
    }

    wait(1m)
    witness.reload()
    kept = listed(witness)
    expect (kept + marked(tab) + marked(other)).sorted() == sizes.keys().sorted()
    for open in tabs { expect listed(open) == kept + marked(open) }
    expect marked(tab).all(name => sizes[name] + kept.sum(held => sizes[held]) > room)
  }
}

test "the portal comes back when the last table goes, and stays" {
  tab = open_tab("/")
  paste_table(tab, "Only", "a\n1")
  tab.click("Include the portal")
  tab.click("Remove Only")
  expect tab.count(css(".catalog li")) == 12
  paste_table(tab, "Next", "a\n1")
  expect tab.count(css(".catalog li")) == 13
}

test "two tabs share their tables, and each keeps its own trail" {
  (first, second) = (open_tab("/"), open_tab("/"))
  paste_table(first, "One", "site\nOak")
  paste_table(second, "Two", "site\nOak")
  second.click("Hop to One")
  expect first.texts(css(".catalog strong"))[..2] == ["One", "Two"]
  expect first.texts(css(".crumbs b")) == ["22", "20"]
  first.click("Preview Two")
  second.click("Remove Two")
  expect first.count(css("dialog")) == 0
}

test "tables can still be joined when there's no room to save them" {
  tab = open_tab("/")
  tab.set_storage_full(true)
  paste_table(tab, "One", "site\nOak")
  paste_table(tab, "Two", "site\nOak")
  tab.click("Hop to One")
  expect tab.texts(css(".rows td")) == ["Oak", "Oak"]
}

fn open_with_saved(text: Str) -> BrowserTab {
  tab = open_tab("/")
  tab.store(
    :local,
    "tables",
    `{"tables":[{"id":"old","name":"Survey","text":` + json.encode(Text(text)) + "}]}",
  )
  tab.reload()
  tab
}

// An earlier version of the page split this at its commas, and saved it.
test "a saved table that can no longer be read doesn't just vanish" {
  tab = open_with_saved("site,note\t2026\nOak,wet\tcold\twindy")
  expect tab.texts(css(".catalog .lost"))
    == ["Survey can no longer be read. Line 2 has more cells than the first line has column names."]
}

test "whatever is wrong with a saved table, she can have its text or remove it" {
  text = each(
    "",
    "a,b",
    "a,b\n1,2,3",
    "a,b\n1,\"2",
    "a" + ",a".repeat(60) + "\n1",
    "a" + "\n1".repeat(10_001),
  )
  tab = open_with_saved(text)
  paste_table(tab, "Next", "a\n1")
  tab.click("Download the text of Survey")
  expect tab.downloads().map(file => file.text()) == [text]
  tab.click("Remove Survey")
  tab.reload()
  expect tab.count(css(".catalog .lost")) == 0 and tab.texts(css(".catalog strong"))[0] == "Next"
}

test "a table that's put back or pasted under a name that's taken gets a number" {
  tab = open_tab("/")
  paste_table(tab, "Pools", "a / 1")
  tab.click("Remove Pools")
  paste_table(tab, "Pools", "b / 2 / 3")
  tab.click("Put it back")
  paste_table(tab, "School results", "c / 4")
  tab.reload()
  expect listed(tab) == ["Pools", "Pools (2)", "School results (2)"]
  expect tab.texts(css(".catalog li small"))[..2] == ["2 rows · 0 links", "1 row · 0 links"]
}

test "hiding the portal is lost at a reload if it's refused, unless a later change saves it" {
  tab = open_tab("/")
  paste_table(tab, "One", "a / 1")
  tab.set_storage_full(true)
  tab.click("Include the portal")
  expect tab.texts(css(".catalog strong")) == ["One"]
  expect tab.is_visible("That change couldn't be saved on this device, so a reload will lose it.")
  if each(false, true) {
    tab.reload()
    expect tab.count(css(".catalog li")) == 1 + 12
  } else {
    tab.set_storage_full(false)
    paste_table(tab, "Two", "a / 2")
    tab.reload()
    expect tab.texts(css(".catalog strong")) == ["One", "Two"]
  }
}
