import ./dataset { Dataset }
import ./samples { sample }

fn names(trail: Trail) -> List<Text> {
  trail.rows.map(
    row => List.filled_by(trail.tables.size, stop => Text(trail.cell(row, stop, 0))).join("+")
  )
}

test "a trail can branch from an earlier stop" {
  schools = sample("schools", "school,area / Ash,N / Elm,S / Oak,")
  stops = sample("stops", "stop,area / Pier,N / Mill,N / Depot,")
  parks = sample("parks", "park,area / Green,S / Common,N")
  step = Step { from: 0, from_column: 1, to: "stops", to_column: 1, keeps_unmatched: true }
  first = Trail(schools).hop(step, stops) else panic("it's small")
  expect names(first) == ["Ash+Pier", "Ash+Mill", "Elm+", "Oak+"]
  second =
    first.hop(Step { ..step, to: "parks", keeps_unmatched: false }, parks) else panic("it's small")
  expect names(second) == ["Ash+Pier+Common", "Ash+Mill+Common", "Elm++Green"]
}

test "a hop that's too large is counted, but not taken" {
  step = Step { from: 0, from_column: 0, to: "b", to_column: 0 }
  start = Trail(sample("a", "year" + " / 2026".repeat(250)))
  expect start.hop(step, sample("b", "year" + " / 2026".repeat(200)))?.rows.size == 50_000
  larger = sample("b", "year" + " / 2026".repeat(201))
  expect start.forecast(step, larger).after == 50_250 and start.hop(step, larger) is none
}

// The model knows each cell's parts, so it needs none of the code that reads them.
table Cell  | text: Str | word: Str | zeros: Int | is_upper: Bool {
  empty     | ""        | ""        | 0          | false
  space     | " "       | ""        | 0          | false
  missing   | "N/A"     | ""        | 0          | false
  null      | " Null "  | ""        | 0          | false
  zero      | "0"       | "0"       | 0          | false
  two_zeros | "00"      | "0"       | 1          | false
  plain     | "7a"      | "7a"      | 0          | false
  spaced    | " 7a "    | "7a"      | 0          | false
  padded    | "07a"     | "7a"      | 1          | false
  upper     | "7A"      | "7a"      | 0          | true
}

type Cells = List<(Cell, Cell)> where it.size <= 6
data Choice { cells: Cells, from: u8, leniency: Leniency, keeps_unmatched: Bool }
type Choices = List<Choice> where it.size <= 3

fn table_of(cells: Cells) -> Shared {
  var rows = List<List<Text>>()
  for (inward, outward) in cells { rows.push([inward.text, outward.text]) }
  Frozen.of(Dataset("t", "T", "", ["inward", "outward"], rows))
}

fn model_matches(a: Cell, b: Cell, leniency: Leniency) -> Bool {
  a.word != ""
    and a.word == b.word
    and (leniency.ignores_zeros or a.zeros == b.zeros)
    and (leniency.ignores_case or a.is_upper == b.is_upper)
}

test "a trail agrees with nested loops" (start: Cells, choices: Choices) {
  var trail = Trail(table_of(start)), visited: List<Cells> = [start]
  for choice in choices {
    from = Int(choice.from) % visited.size
    var rows = List<Row>(), lost = 0, repeated = 0, uses = List.filled(choice.cells.size, 0)
    for row in trail.rows {
      cell = if row[from] is some(at) { visited[from][at].1 } else { Cell.empty }
      size_before = rows.size
      for at, other in choice.cells {
        if not model_matches(cell, other.0, choice.leniency) { continue }
        rows.push(row + [some(at)])
        uses[at] += 1
      }

      if rows.size == size_before and choice.keeps_unmatched { rows.push(row + [none]) }
      if rows.size == size_before { lost += 1 }
      if rows.size > size_before + 1 { repeated += 1 }
    }

    step = Step {
      from,
      from_column: 1,
      to: "t",
      to_column: 0,
      leniency: choice.leniency,
      keeps_unmatched: choice.keeps_unmatched,
    }

    trail = trail.hop(step, table_of(choice.cells)) else panic("it's small")
    visited.push(choice.cells)
    tally = trail.hops[trail.hops.size - 1].tally
    expect trail.rows == rows
    expect (tally.after, tally.lost, tally.repeated) == (rows.size, lost, repeated)
    expect tally.repeats_rows() == (repeated > 0 or uses.any(n => n > 1))
  }
}
