// Keeps her tables in this browser. A change takes effect at once, and is saved as soon as it fits.
import json { Json }
import storage
import widgets/toasts

pub data Pasted { id: Text, name: Text, text: Text }
pub Pasted is Json

pub data Shelf { tables: List<Pasted> = [], hides_portal: Bool = false }
pub Shelf is Json

pub type Change = add(Pasted) | remove(id: Text) | hide_portal(Bool)

// The slot is only read, so that it has just what a reload would find. If it were asked to save too
// much, it would hold on to that, and fail at every later save too.
const shelf_key = "tables"
live saved = storage.slot(shelf_key, Shelf {})

// The changes that the browser has refused so far. Each is saved by itself, once it fits.
var unsaved = List<Change>()

// Her tables as this tab shows them.
pub live shelf = @saved.value.with_changes(@unsaved)

pub fn is_saved(id: Str) -> Bool { @saved.value.has(id) }

// Tells her if the browser refuses the change, which is then tried again later.
pub fn apply_and_save(change: Change) {
  @unsaved.retain(earlier => earlier.table_id() != change.table_id())

  // A removal goes first, since it makes room for the rest.
  @unsaved.insert(if change is :remove(_) { 0 } else { @unsaved.size }, change)
  save_what_fits()
  if not @unsaved.has(change) { return }
  what = if change is :add(pasted) { pasted.name } else { "That change" }
  toasts.show(
    "{what} couldn't be saved on this device, so a reload will lose it.",
    kind: :warning,
    duration: 10s,
  )
}

// She may have made room in another tab. If tabs saved as soon as they heard of that, they'd all
// write at the same moment, and one could erase another's table.
task save_on_return {
  loop {
    await Window.wait_for(["focus"])
    save_what_fits()
  }
}

fn save_what_fits() {
  var refused = List<Change>()
  for change in copy @unsaved {
    if not try_to_save(change) { refused.push(change) }
  }

  @unsaved = refused
}

// Returns false, and leaves the saved shelf as it was, if the browser refuses.
fn try_to_save(change: Change) -> Bool {
  @saved.read_again()
  next = @saved.value.with_changes([change])
  if next == @saved.value { return true }

  // As a slot would, this sets aside any text that it can't read.
  if @saved.is_unreadable
      and not Storage.set(:local, "{shelf_key}.unread", Storage.get(:local, shelf_key)) {
    return false
  }

  if not Storage.set(:local, shelf_key, json.encode(next)) { return false }
  @saved.read_again()
  true
}

fn Shelf.with_changes(self, changes: [Change]) -> Shelf {
  var held = copy self
  for change in changes {
    match change {
      :add(pasted) => if not held.has(pasted.id) { held.tables.push(pasted) }
      :remove(id) => held.tables.retain(pasted => pasted.id != id)
      :hide_portal(is_hidden) => held.hides_portal = is_hidden
    }
  }

  held
}

fn Shelf.has(self, id: Str) -> Bool { @tables.any(pasted => pasted.id == id) }

fn Change.table_id(self) -> Str? {
  match self {
    :add(pasted) => pasted.id
    :remove(id) => id
    :hide_portal(_) => none
  }
}
