// Tables for the other tests.
import ../portal
import ./dataset { Shared }
import ./reading { read_dataset }
import ./trail { ColumnPair, Step, Trail }

// A table whose rows are written on one line, with " / " between them.
pub fn sample(name: Str, rows: Str) -> Shared {
  read_dataset(name, name, "", rows.replace(" / ", "\n")) catch _ { panic("a sample is a table") }
}

pub fn from_portal(id: Str) -> Shared {
  all = portal.datasets()
  all.first_where(found => found.id == id) else panic("the portal has that table")
}

// A hop from the first stop to `to`, by the first `count` columns of each table.
pub fn by_columns(count: Int, to: Str) -> Step {
  further =
    List.filled_by(count - 1, at => ColumnPair { from: 0, from_column: at + 1, to_column: at + 1 })
  Step { from: 0, from_column: 0, to, to_column: 0, further }
}

// A long cell, which begins with `start`. Each point adds 18 bytes.
pub fn outline(start: Str, points: Int = 5000) -> Text {
  "{start}{" 1.234567 2.345678".repeat(points)}"
}

// The wards W0, W1 and so on, each with its outline and an amount that starts at `least`.
pub fn wards_csv(outlines: [Text], amount: Str = "budget", least: Int = 13) -> Text {
  rows = List.filled_by(outlines.size, at => "\n{outlines[at]},W{at},{1000 * at + least}")
  "outline,ward,{amount}{rows.join("")}"
}

// 10,000 homes, each with an id of its own, which take turns among the wards.
pub fn homes_csv(ward_count: Int) -> Text {
  "ward,id,price" + List.filled_by(10_000, at => "\nW{at % ward_count},H{at},{at % 4}").join("")
}

// Each home beside the outline of one of two wards. That's 900 MB of cells, so a test that reads
// each row's copy runs out of steps.
pub fn homes_in(first: Str, second: Str) -> Trail {
  wards = sample("wards", wards_csv([outline(first), outline(second)]))
  Trail(sample("homes", homes_csv(2))).hop(Step { ..by_columns(1, "wards"), to_column: 1 }, wards)
    else panic("it has a row for each home")
}
