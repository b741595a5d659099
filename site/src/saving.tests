// Every table in her list is still there after a reload, unless it's marked "Not saved".
import random
import test_tabs { BrowserTab, css, open_tab, wait }
import ./views/helpers { own_names, paste_table }

with test_tabs

fn marked(tab: BrowserTab) -> List<Text> { tab.texts(css(".catalog li:has(.badge) strong")) }

// Each is 979 KB, and a browser has room for five.
fn open_six_large_files() -> BrowserTab {
  tab = open_tab("/")
  files = List.filled_by(6, k => "Big{k}.csv")
  for k, file in files {
    rows = List.filled_by(10_000, i => "{k}-{i},{"x".repeat(90)}\n").join("")
    tab.add_file(file, "text/csv", "id,note\n{rows}".bytes)
  }

  tab.click("Add your own tables")
  tab.drop_files(css(".drop-zone"), files)

  // The other notices go by themselves.
  wait(1m)
  if tab.count("Dismiss") > 0 { tab.click("Dismiss") }
  tab
}

test "a table that fits is saved, even after one that didn't" {
  set_time_limit(3m)
  tab = open_six_large_files()
  paste_table(tab, "Small", "ward,n\nNorth,1")
  was_marked = marked(tab)
  tab.reload()
  expect own_names(tab) == ["Big0", "Big1", "Big2", "Big3", "Big4", "Small"]
  expect was_marked == ["Big5"]
}

test "making room helps, although another tab has changed something" {
  set_time_limit(3m)
  tab = open_six_large_files()
  second = open_tab("/")
  second.click("Include the portal")
  for k in 0..5 { tab.click("Remove Big{k}") }
  paste_table(tab, "Small", "ward,n\nNorth,1")
  expect marked(tab).is_empty()
  tab.reload()
  expect own_names(tab) == ["Big5", "Small"]
}

test "a table that wasn't saved is saved when she comes back from making room elsewhere" {
  tab = open_tab("/")
  tab.set_storage_full(true)
  paste_table(tab, "One", "a\n1")
  expect tab.is_visible("One couldn't be saved on this device, so a reload will lose it.")
  tab.hide()
  tab.set_storage_full(false)
  expect marked(tab) == ["One"] and tab.texts(css(".catalog .badge")) == ["Not saved"]
  tab.show()
  expect marked(tab).is_empty()
  tab.reload()
  expect own_names(tab) == ["One"]
}

test "a removal that the browser refuses is reported, and is saved with her next change" {
  tab = open_tab("/")
  paste_table(tab, "One", "a\n1")
  tab.set_storage_full(true)
  tab.click("Remove One")
  expect tab.is_visible("That change couldn't be saved on this device, so a reload will lose it.")
  expect own_names(tab).is_empty()
  tab.set_storage_full(false)
  paste_table(tab, "Two", "a\n2")
  tab.reload()
  expect own_names(tab) == ["Two"]
}

test "a tab that missed another's save doesn't erase it" {
  tab = open_tab("/")
  tab.store(:local, "tables", `{"tables":[{"id":"a","name":"One","text":"a\n1"}]}`, is_heard: false)
  paste_table(tab, "Two", "a\n2")
  tab.reload()
  expect own_names(tab) == ["One", "Two"]
}

test "saved text that can't be read is set aside by the next save" {
  tab = open_tab("/")
  tab.store(:local, "tables", "[garbled")
  paste_table(tab, "One", "a\n1")
  tab.reload()
  expect own_names(tab) == ["One"] and tab.stored(:local, "tables.unread") == "[garbled"
}

// A table's size is in thousands of characters. The test leaves the browser room for three, and for
// the ids and names of as many tables as it can add.
const room = 3

type Deed = add | remove | remove_and_put_back | switch_portal | reload

test "whatever two tabs do in little room, a reload loses just the tables that don't fit" {
  set_time_limit(2m)
  var rng = random.new(each(0..4)), deeds: List<Deed> = Deed.all[..] + Deed.all + [:add, :add]
  rng.shuffle(edit deeds)
  (tabs, witness) = ([open_tab("/"), open_tab("/")], open_tab("/"))
  witness.store(:local, "ballast", "x".repeat(5 * 1024 * 1024 - room * 1000 - 900))
  var sizes = Map<Text, Int>()
  for turn, deed in [Deed.add, :add, :add] + deeds {
    which = rng.below(2)
    (tab, other) = (tabs[which], tabs[1 - which])
    names = own_names(tab)
    if names.is_empty() and deed != :add { continue }
    match deed {
      :add => {
        size = rng.below(room + 2)
        paste_table(tab, "T{turn}", "a\n1" + "x".repeat(size * 1000))
        sizes["T{turn}"] = size
      }
      :remove | :remove_and_put_back => {
        name = names[rng.below(names.size)]
        tab.click("Remove {name}")
        if deed == :remove { _ = sizes.swap_remove(name) } else { tab.click("Put it back") }
      }
      :switch_portal => tab.click("Include the portal")
      :reload => {
        lost = marked(tab)
        sizes.retain((name, _) => not lost.has(name))
        tab.reload()
      }
    }

    wait(1m)
    witness.reload()
    kept = own_names(witness)
    expect (kept + marked(tab) + marked(other)).sorted() == sizes.keys().sorted()
    for open in tabs { expect own_names(open) == kept + marked(open) }
    expect marked(tab).all(name => sizes[name] + kept.sum(held => sizes[held]) > room)
  }
}

test "tables can still be joined when there's no room to save them" {
  tab = open_tab("/")
  tab.set_storage_full(true)
  paste_table(tab, "One", "site\nOak")
  paste_table(tab, "Two", "site\nOak")
  tab.click("Hop to One")
  expect tab.texts(css(".rows td")) == ["Oak", "Oak"]
}

test "hiding the portal is lost at a reload if it's refused, unless a later change saves it" {
  tab = open_tab("/")
  paste_table(tab, "One", "a / 1")
  tab.set_storage_full(true)
  tab.click("Include the portal")
  expect tab.texts(css(".catalog strong")) == ["One"]
  expect tab.is_visible("That change couldn't be saved on this device, so a reload will lose it.")
  if each(false, true) {
    tab.reload()
    expect tab.count(css(".catalog li")) == 1 + 12
  } else {
    tab.set_storage_full(false)
    paste_table(tab, "Two", "a / 2")
    tab.reload()
    expect tab.texts(css(".catalog strong")) == ["One", "Two"]
  }
}
