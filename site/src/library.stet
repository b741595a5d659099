// The tables that the reader can browse: her own, which saving.stet keeps, and the portal's.
import page
import unicode
import widgets/toasts
import ./portal
import ./rules/atlas { Atlas }
import ./rules/codes { is_blank }
import ./rules/dataset { Shared, unused_name }
import ./rules/reading { Problem, read_dataset, read_grid }
import ./saving { Pasted, apply_and_save }

const max_name_length = 60

// A table is read again at each visit, so a later version of the page may refuse one that's saved.
pub data Unreadable { key id: Text, name: Text, text: Text, problem: Problem }
type Loaded = usable(Shared) | unreadable(Unreadable)

live loaded = saving.shelf.tables.map(pasted => load(pasted))

pub live own_tables: List<Shared> =
  @loaded.filter_map(it => if it is :usable(found) { some(found) } else { none })

pub live unreadable: List<Unreadable> =
  @loaded.filter_map(it => if it is :unreadable(found) { some(found) } else { none })

pub live portal_tables = portal.datasets()

// The portal can't be hidden while it's all that there is.
pub live shows_portal = not saving.shelf.hides_portal or @own_tables.is_empty()
pub live all = Atlas(if @shows_portal { @own_tables + @portal_tables } else { @own_tables })

fn load(pasted: Pasted) -> Loaded {
  Pasted { id, name, text } = pasted
  found = read_dataset(id, name, "One of your own tables.", text) catch problem {
    return :unreadable(Unreadable { id, name, text, problem })
  }

  :usable(found)
}

// Returns the new table's id, or fails if the text isn't a table.
pub fn add(name: Str, text: Str) -> Text {
  _ = read_grid(text)
  pasted = Pasted { id: page.uuid(), name: free_name(name), text }
  if @own_tables.is_empty() { show_portal(true) }
  apply_and_save(:add(pasted))
  pasted.id
}

pub action remove(id: Text) {
  overlap if running

  removed = saving.shelf.tables.first_where(pasted => pasted.id == id) else return
  apply_and_save(:remove(id))
  if await toasts.show_with_button("Removed {removed.name}.", "Put it back") {
    apply_and_save(:add(Pasted { ..removed, name: free_name(removed.name) }))
  }
}

pub fn show_portal(is_shown: Bool) { apply_and_save(:hide_portal(not is_shown)) }

fn free_name(wanted: Str) -> Text {
  name = unicode.trim(wanted).first_chars(max_name_length)
  taken = (@own_tables + @portal_tables).map(other => other.name)
  unused_name(if is_blank(name) { "My table" } else { name }, taken)
}
