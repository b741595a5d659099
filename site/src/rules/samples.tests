// Tables for the other tests.
import ../portal
import ./dataset { Shared }
import ./reading { read_dataset }
import ./trail { ColumnPair, Step, Trail }

// A table whose rows are written on one line, with " / " between them.
pub fn sample(name: Str, rows: Str) -> Shared {
  read_dataset(name, name, "", rows.replace(" / ", "\n")) catch _ { panic("a sample is a table") }
}

pub fn from_portal(id: Str) -> Shared {
  all = portal.datasets()
  all.first_where(found => found.id == id) else panic("the portal has that table")
}

// A hop from the first stop to `to`, by the first `count` columns of each table.
pub fn by_columns(count: Int, to: Str) -> Step {
  further =
    List.filled_by(count - 1, at => ColumnPair { from: 0, from_column: at + 1, to_column: at + 1 })
  Step { from: 0, from_column: 0, to, to_column: 0, further }
}

// A cell of 90 KB, which begins with `start`.
pub fn outline(start: Str) -> Text { "{start}{" 1.234567 2.345678".repeat(5000)}" }

// 10,000 homes, each with an id of its own and the outline of one of two wards. That's 900 MB of
// cells, so a test that reads each row's copy runs out of steps.
pub fn homes_in(first: Str, second: Str) -> Trail {
  homes = sample("homes", "ward,id" + List.filled_by(10_000, at => " / W{at % 2},H{at}").join(""))
  wards = sample("wards", "ward,outline / W0,{outline(first)} / W1,{outline(second)}")
  Trail(homes).hop(by_columns(1, "wards"), wards) else panic("it has a row for each home")
}
