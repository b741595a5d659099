// The tables that the reader can browse: her own, which this browser keeps, and the portal's.
import json { Json }
import page
import storage
import unicode
import widgets/toasts
import ./portal
import ./rules/atlas { Atlas }
import ./rules/codes { is_blank }
import ./rules/dataset { Shared, unused_name }
import ./rules/reading { Problem, read_dataset, read_grid }

const max_name_length = 60

data Pasted { id: Text, name: Text, text: Text }
Pasted is Json

data Shelf { tables: List<Pasted> = [], hides_portal: Bool = false }
Shelf is Json

live shelf = storage.slot("tables", Shelf {})

// A table is read again at each visit, so a later version of the page may refuse one that's saved.
pub data Unreadable { key id: Text, name: Text, text: Text, problem: Problem }
type Loaded = usable(Shared) | unreadable(Unreadable)

live loaded = @shelf.value.tables.map(pasted => load(pasted))

pub live own_tables: List<Shared> =
  @loaded.filter_map(it => if it is :usable(found) { some(found) } else { none })

pub live unreadable: List<Unreadable> =
  @loaded.filter_map(it => if it is :unreadable(found) { some(found) } else { none })

pub live portal_tables = portal.datasets()

// The portal can't be hidden while it's all that there is.
pub live shows_portal = not @shelf.value.hides_portal or @own_tables.is_empty()
pub live all = Atlas(if @shows_portal { @own_tables + @portal_tables } else { @own_tables })

fn load(pasted: Pasted) -> Loaded {
  Pasted { id, name, text } = pasted
  found = read_dataset(id, name, "One of your own tables.", text) catch problem {
    return :unreadable(Unreadable { id, name, text, problem })
  }

  :usable(found)
}

// Returns the new table's id, or fails if the text isn't a table.
pub fn add(name: Str, text: Str) -> Text {
  _ = read_grid(text)
  pasted = Pasted { id: page.uuid(), name: free_name(name), text }
  if @own_tables.is_empty() { show_portal(true) }
  @shelf.change(it => it.tables.push(pasted))
  pasted.id
}

pub action remove(id: Text) {
  overlap if running

  removed = @shelf.value.tables.first_where(pasted => pasted.id == id) else return
  @shelf.change(it => it.tables.retain(pasted => pasted.id != id))
  if await toasts.show_with_button("Removed {removed.name}.", "Put it back") {
    restored = Pasted { ..removed, name: free_name(removed.name) }
    @shelf.change(it => it.tables.push(restored))
  }
}

pub fn show_portal(is_shown: Bool) { @shelf.change(it => it.hides_portal = not is_shown) }

fn free_name(wanted: Str) -> Text {
  name = unicode.trim(wanted).first_chars(max_name_length)
  taken = (@own_tables + @portal_tables).map(other => other.name)
  unused_name(if is_blank(name) { "My table" } else { name }, taken)
}
