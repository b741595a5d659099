import ./dataset { Dataset }
import ./samples { by_columns, sample }

fn names(trail: Trail) -> List<Text> {
  trail.rows.map(
    row => List.filled_by(trail.tables.size, stop => Text(trail.cell(row, stop, 0))).join("+")
  )
}

test "a trail can branch from an earlier stop" {
  schools = sample("schools", "school,area / Ash,N / Elm,S / Oak,")
  stops = sample("stops", "stop,area / Pier,N / Mill,N / Depot,")
  parks = sample("parks", "park,area / Green,S / Common,N")
  step = Step { from: 0, from_column: 1, to: "stops", to_column: 1, keeps_unmatched: true }
  first = Trail(schools).hop(step, stops) else panic("it's small")
  expect names(first) == ["Ash+Pier", "Ash+Mill", "Elm+", "Oak+"]
  second =
    first.hop(Step { ..step, to: "parks", keeps_unmatched: false }, parks) else panic("it's small")
  expect names(second) == ["Ash+Pier+Common", "Ash+Mill+Common", "Elm++Green"]
}

test "a hop that's too large is counted, but not taken" {
  step = by_columns(1, "b")
  start = Trail(sample("a", "year" + " / 2026".repeat(250)))
  expect start.hop(step, sample("b", "year" + " / 2026".repeat(200)))?.rows.size == 50_000
  larger = sample("b", "year" + " / 2026".repeat(201))
  expect start.forecast(step, larger).after == 50_250 and start.hop(step, larger) is none
}

test "the parts of a code don't run together" {
  glue = each("", " · ", ":", "\u{1f}")
  start = Trail(sample("a", "p,q / 1,1{glue}2 / 1{glue}1,3 / 5,2"))
  target = sample("b", "p,q / 1{glue}1,2 / 1,3 / 5,1{glue}2")
  expect start.hop(by_columns(2, "b"), target)?.rows.size == 0
}

test "a blank or a missing code in any pair matches nothing" (leniency: Leniency) {
  start = Trail(sample("a", "school,year / S1,2025 / S1, / S1,N/A / ,2025"))
  target = sample("b", "school,year,n / S1,2025,1 / S1,,2 / S1,N/A,3 / ,2025,4")
  step = Step { ..by_columns(2, "b"), leniency }
  expect start.hop(step, target)?.rows.size == 1
  expect start.hop(Step { ..step, keeps_unmatched: true }, target)?.rows.size == 4
}

test "each of four pairs has to match" {
  start = Trail(sample("a", "p,q,r,s / 1,2,3,4"))
  target = sample("b", "p,q,r,s / 0,2,3,4 / 1,0,3,4 / 1,2,0,4 / 1,2,3,0 / 1,2,3,4")
  for count in 1..=4 {
    expect start.hop(by_columns(count, "b"), target)?.rows.size == 5 - count
  }
}

// The model knows each cell's parts, so it needs none of the code that reads them.
table Cell  | text: Str | word: Str | zeros: Int | is_upper: Bool | marks: Str {
  empty     | ""        | ""        | 0          | false          | ""
  space     | " "       | ""        | 0          | false          | ""
  missing   | "N/A"     | ""        | 0          | false          | ""
  null      | " Null "  | ""        | 0          | false          | ""
  zero      | "0"       | "0"       | 0          | false          | ""
  two_zeros | "00"      | "0"       | 1          | false          | ""
  plain     | "7a"      | "7a"      | 0          | false          | ""
  spaced    | " 7a "    | "7a"      | 0          | false          | ""
  padded    | "07a"     | "7a"      | 1          | false          | ""
  upper     | "7A"      | "7a"      | 0          | true           | ""
  split     | "7 a"     | "7a"      | 0          | false          | " "
  marked    | "0-7.A"   | "7a"      | 1          | true           | "-."
  dashes    | "--"      | "--"      | 0          | false          | ""
  dots      | ".."      | ".."      | 0          | false          | ""
}

// Lines are mostly alike, or hardly any two would match in several columns.
data Line { usual: Cell, odd: Cell, odd_column: u8 }
type Lines = List<Line> where it.size <= 6

const width = 4

fn Line.cell(self, column: Int) -> Cell {
  if column == Int(@odd_column) % width { @odd } else { @usual }
}

// The stop and the column that a column of the next table is matched with.
data Source { stop: u8, column: u8 }
type Sources = List<Source> where 1 <= it.size <= 4
data Choice { lines: Lines, sources: Sources, leniency: Leniency, keeps_unmatched: Bool }
type Choices = List<Choice> where it.size <= 3

fn table_of(lines: Lines) -> Shared {
  rows = lines.map(line => List.filled_by(width, column => Text(line.cell(column).text)))
  Frozen.of(Dataset("t", "T", "", ["p", "q", "r", "s"], rows))
}

fn model_matches(a: Cell, b: Cell, leniency: Leniency) -> Bool {
  a.word != ""
    and a.word == b.word
    and (leniency.ignores_zeros or a.zeros == b.zeros)
    and (leniency.ignores_case or a.is_upper == b.is_upper)
    and (leniency.ignores_punctuation or a.marks == b.marks)
}

fn step_by(listed: [ColumnPair], choice: Choice) -> Step {
  Step {
    from: listed[0].from,
    from_column: listed[0].from_column,
    to: "t",
    to_column: listed[0].to_column,
    leniency: choice.leniency,
    keeps_unmatched: choice.keeps_unmatched,
    further: listed[1..],
  }
}

test "a trail agrees with nested loops" (start: Lines, choices: Choices) {
  var trail = Trail(table_of(start)), visited: List<Lines> = [start]
  for choice in choices {
    listed = List.filled_by(choice.sources.size, at => ColumnPair {
      from: Int(choice.sources[at].stop) % visited.size,
      from_column: Int(choice.sources[at].column) % width,
      to_column: at,
    })

    var rows = List<Row>(), lost = 0, repeated = 0, uses = List.filled(choice.lines.size, 0)
    for row in trail.rows {
      size_before = rows.size
      for at, other in choice.lines {
        is_joined = listed.all(pair => {
          source = row[pair.from] else return false
          cell = visited[pair.from][source].cell(pair.from_column)
          model_matches(cell, other.cell(pair.to_column), choice.leniency)
        })

        if not is_joined { continue }
        rows.push(row + [some(at)])
        uses[at] += 1
      }

      if rows.size == size_before and choice.keeps_unmatched { rows.push(row + [none]) }
      if rows.size == size_before { lost += 1 }
      if rows.size > size_before + 1 { repeated += 1 }
    }

    target = table_of(choice.lines)
    expect trail.hop(step_by(listed.reversed(), choice), target)?.rows == rows
    expect trail.forecast(step_by(listed[..1], choice), target).after >= rows.size

    trail = trail.hop(step_by(listed, choice), target) else panic("it's small")
    visited.push(choice.lines)
    tally = trail.hops[trail.hops.size - 1].tally
    expect trail.rows == rows
    expect (tally.after, tally.lost, tally.repeated) == (rows.size, lost, repeated)
    expect tally.repeats_rows() == (repeated > 0 or uses.any(n => n > 1))
  }
}
