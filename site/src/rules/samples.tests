// Tables for the other tests.
import ../portal
import ./dataset { Shared }
import ./reading { read_dataset }
import ./trail { ColumnPair, Step }

// A table whose rows are written on one line, with " / " between them.
pub fn sample(name: Str, rows: Str) -> Shared {
  read_dataset(name, name, "", rows.replace(" / ", "\n")) catch _ { panic("a sample is a table") }
}

pub fn from_portal(id: Str) -> Shared {
  all = portal.datasets()
  all.first_where(found => found.id == id) else panic("the portal has that table")
}

// A hop from the first stop to `to`, by the first `count` columns of each table.
pub fn by_columns(count: Int, to: Str) -> Step {
  further =
    List.filled_by(count - 1, at => ColumnPair { from: 0, from_column: at + 1, to_column: at + 1 })
  Step { from: 0, from_column: 0, to, to_column: 0, further }
}
