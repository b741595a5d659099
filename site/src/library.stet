// The tables that the reader can browse: her own, which this browser keeps, and the portal's.
import json { Json }
import page
import storage
import unicode
import widgets/toasts
import ./portal
import ./rules/atlas { Atlas }
import ./rules/codes { is_blank }
import ./rules/dataset { Shared, unused_name }
import ./rules/reading { Problem, read_dataset, read_grid }

const max_name_length = 60

data Pasted { id: Text, name: Text, text: Text }
Pasted is Json

data Shelf { tables: List<Pasted> = [], hides_portal: Bool = false }
Shelf is Json

type Change = add(Pasted) | remove(id: Text) | hide_portal(Bool)

// The slot is only read, so that it has just what a reload would find. If it were asked to save too
// much, it would hold on to that, and fail at every later save too.
const shelf_key = "tables"
live saved = storage.slot(shelf_key, Shelf {})

// The changes that the browser has refused so far. Each is saved by itself, once it fits.
var unsaved = List<Change>()
live shelf = changed(@saved.value, @unsaved)

// A table is read again at each visit, so a later version of the page may refuse one that's saved.
pub data Unreadable { key id: Text, name: Text, text: Text, problem: Problem }
type Loaded = usable(Shared) | unreadable(Unreadable)

live loaded = @shelf.tables.map(pasted => load(pasted))

pub live own_tables: List<Shared> =
  @loaded.filter_map(it => if it is :usable(found) { some(found) } else { none })

pub live unreadable: List<Unreadable> =
  @loaded.filter_map(it => if it is :unreadable(found) { some(found) } else { none })

pub live portal_tables = portal.datasets()

// The portal can't be hidden while it's all that there is.
pub live shows_portal = not @shelf.hides_portal or @own_tables.is_empty()
pub live all = Atlas(if @shows_portal { @own_tables + @portal_tables } else { @own_tables })

fn load(pasted: Pasted) -> Loaded {
  Pasted { id, name, text } = pasted
  found = read_dataset(id, name, "One of your own tables.", text) catch problem {
    return :unreadable(Unreadable { id, name, text, problem })
  }

  :usable(found)
}

// Returns the new table's id, or fails if the text isn't a table.
pub fn add(name: Str, text: Str) -> Text {
  _ = read_grid(text)
  pasted = Pasted { id: page.uuid(), name: free_name(name), text }
  if @own_tables.is_empty() { show_portal(true) }
  make(:add(pasted))
  pasted.id
}

pub action remove(id: Text) {
  overlap if running

  removed = @shelf.tables.first_where(pasted => pasted.id == id) else return
  make(:remove(id))
  if await toasts.show_with_button("Removed {removed.name}.", "Put it back") {
    make(:add(Pasted { ..removed, name: free_name(removed.name) }))
  }
}

pub fn show_portal(is_shown: Bool) { make(:hide_portal(not is_shown)) }

pub fn is_saved(id: Str) -> Bool { @saved.value.has(id) }

fn free_name(wanted: Str) -> Text {
  name = unicode.trim(wanted).first_chars(max_name_length)
  taken = (@own_tables + @portal_tables).map(other => other.name)
  unused_name(if is_blank(name) { "My table" } else { name }, taken)
}

fn make(change: Change) {
  @unsaved.retain(earlier => earlier.table_id() != change.table_id())

  // A removal goes first, since it makes room for the rest.
  @unsaved.insert(if change is :remove(_) { 0 } else { @unsaved.size }, change)
  save_what_fits()
  if not @unsaved.has(change) { return }
  what = if change is :add(pasted) { pasted.name } else { "That change" }
  toasts.show(
    "{what} couldn't be saved on this device, so a reload will lose it.",
    kind: :warning,
    duration: 10s,
  )
}

// She may have made room in another tab. If tabs saved as soon as they heard of that, they'd all
// write at the same moment, and one could erase another's table.
task save_on_return {
  loop {
    await Window.wait_for(["focus"])
    save_what_fits()
  }
}

fn save_what_fits() {
  var refused = List<Change>()
  for change in copy @unsaved {
    if not save(change) { refused.push(change) }
  }

  @unsaved = refused
}

// Returns false, and leaves the saved shelf as it was, if the browser refuses.
fn save(change: Change) -> Bool {
  @saved.read_again()
  next = changed(@saved.value, [change])
  if next == @saved.value { return true }

  // As a slot would, this sets aside any text that it can't read.
  if @saved.is_unreadable
      and not Storage.set(:local, "{shelf_key}.unread", Storage.get(:local, shelf_key)) {
    return false
  }

  if not Storage.set(:local, shelf_key, json.encode(next)) { return false }
  @saved.read_again()
  true
}

fn changed(take held: Shelf, changes: [Change]) -> Shelf {
  for change in changes {
    match change {
      :add(pasted) => if not held.has(pasted.id) { held.tables.push(pasted) }
      :remove(id) => held.tables.retain(pasted => pasted.id != id)
      :hide_portal(is_hidden) => held.hides_portal = is_hidden
    }
  }

  held
}

fn Shelf.has(self, id: Str) -> Bool { @tables.any(pasted => pasted.id == id) }

fn Change.table_id(self) -> Str? {
  match self {
    :add(pasted) => pasted.id
    :remove(id) => id
    :hide_portal(_) => none
  }
}
