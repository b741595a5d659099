// Tables for the other tests.
import ../portal
import ./dataset { Shared }
import ./reading { read_dataset }

// A table whose rows are written on one line, with " / " between them.
pub fn sample(name: Str, rows: Str) -> Shared {
  read_dataset(name, name, "", rows.replace(" / ", "\n")) catch _ { panic("a sample is a table") }
}

pub fn from_portal(id: Str) -> Shared {
  all = portal.datasets()
  all.first_where(found => found.id == id) else panic("the portal has that table")
}
