// The codes that are to blame for a hop's lost and repeated rows. A trail may repeat one long cell
// in thousands of rows, and in as many different codes. So rows are compared by the numbers that
// `Trail.codes` gives them, and the examples share their cells.
import unicode
import ./dataset { Column, Shared }
import ./leniency { Leniency, blame_order, loosest }
import ./numbering { Numbered }
import ./trail { Step, Trail }

// One row's cell in each pair of columns. Each of these is a part of the row's code.
pub data Written { cells: List<Frozen<Text>> }

// Two codes may be shown alike, so this is never what they're compared by.
pub fn Written.shown(self) -> Text { @cells.map(cell => cell.value).join(" · ") }

// Why a code matched nothing.
pub type Reason =
  | no_code
  | absent
  | never_together
  // It would match `near` if the hop also ignored `by`.
  | differs(near: Written, by: Leniency)
  // It would match `near` with every box ticked, but with nothing in `blame_order`.
  | spelling(near: Written)

pub data Miss { code: Written, rows: Int, reason: Reason }

// A code that's on `left` rows of the trail and `right` rows of the next table.
pub data Repeat { code: Written, left: Int, right: Int }

// The trail's rows are on the left of a hop, and the next table's are on the right.
pub type Side = left | right

// A hop to find examples in. It has each side's cells, with a column for each pair.
pub type Examples {
  before: read Trail,
  step: Step,
  target: Shared,
  numbers: Numbered,
  left_cells: List<List<Frozen<Text>>>,
  right_cells: List<List<Frozen<Text>>>,
}

pub fn Examples.new(before: Trail, step: Step, target: Shared) -> Examples {
  Examples {
    before,
    step,
    target,
    numbers: before.codes(step, target, strays: :numbered),
    left_cells: step.pairs().map(pair => shared_cells(before.column(pair.from, pair.from_column))),
    right_cells: step.pairs().map(pair => shared_cells(target.columns[pair.to_column])),
  }
}

fn shared_cells(column: Column) -> List<Frozen<Text>> {
  column.cells.map(cell => Frozen.of(Text(unicode.trim(cell))))
}

// The codes on one side that aren't on the other, with the costliest first. Those that have a blank
// or a missing code in any part are counted together.
pub fn Examples.misses(self, side: Side) -> List<Miss> {
  matches = first_matches(@numbers, side)
  if not matches.has(none) { return [] }
  near = @near_misses(side, matches)

  // A code of one part that's missed can't be there at all, so there's no need to look.
  apart = if @step.further.is_empty() { [] } else { @are_there_apart(side) }
  var found = List<Miss>()
  for code, seen in count_codes(numbers_on(@numbers, side)) {
    if matches[seen.first] is not none { continue }
    reason = if code is none {
      :no_code
    } else {
      near.get(seen.first)
        else if apart.get(seen.first) == true { :never_together } else { :absent }
    }

    found.push(Miss { code: @written_at(side, seen.first), rows: seen.rows, reason })
  }

  found.sorted_by(miss => -miss.rows)
}

// The matching codes that are on several rows of either side, with those that make most rows first.
pub fn Examples.repeats(self) -> List<Repeat> {
  on_right = count_codes(@numbers.right)
  var found = List<Repeat>()
  for code, seen in count_codes(@numbers.left) {
    other = on_right.get(code) else continue
    if code is none or seen.rows * other.rows == 1 { continue }
    found.push(Repeat { code: @written_at(:left, seen.first), left: seen.rows, right: other.rows })
  }

  found.sorted_by(repeat => -repeat.left * repeat.right)
}

// A reason for each row that has none of the `matches`, but would have one with looser matching.
fn Examples.near_misses(self, side: Side, matches: [Int?]) -> Map<Int, Reason> {
  var reasons = Map<Int, Reason>()
  for row, lookalike in @matches_with(loosest, side) {
    if matches[row] is none and lookalike is some(near) {
      reasons[row] = :spelling(@written_at(opposite(side), near))
    }
  }

  for by in blame_order {
    rest = reasons.keys().filter(row => reasons[row] is :spelling(_))
    if rest.is_empty() { break }
    lookalikes = @matches_with(@step.leniency.plus(by), side)
    for row in rest {
      near = lookalikes[row] else continue
      reasons[row] = :differs(@written_at(opposite(side), near), by)
    }
  }

  reasons
}

fn Examples.matches_with(self, leniency: Leniency, side: Side) -> List<Int?> {
  first_matches(@before.codes(Step { ..@step, leniency }, @target), side)
}

// Whether each part of a row's code is in its column, even on a row whose other parts are blank.
fn Examples.are_there_apart(self, side: Side) -> List<Bool> {
  parts =
    @step.pairs().map(pair => first_matches(@before.codes_by(pair, @step.leniency, @target), side))
  List.filled_by(parts[0].size, row => parts.all(matches => matches[row] is not none))
}

fn Examples.written_at(self, side: Side, row: Int) -> Written {
  if side == :right {
    return Written { cells: @right_cells.map(cells => cells[row]) }
  }

  var cells = List<Frozen<Text>>()
  for part, pair in @step.pairs() {
    source = @before.rows[row][pair.from]
    cells.push(if source is some(at) { @left_cells[part][at] } else { Frozen.of("") })
  }

  Written { cells }
}

// For each row on one side, the first row on the other that has its code.
fn first_matches(numbers: Numbered, side: Side) -> List<Int?> {
  others = count_codes(numbers_on(numbers, opposite(side)))
  numbers_on(numbers, side).map(code => if code is none { none } else { others.get(code)?.first })
}

fn numbers_on(numbers: Numbered, side: Side) -> [Int?] {
  if side == :left { numbers.left } else { numbers.right }
}

fn opposite(side: Side) -> Side {
  if side == :left { :right } else { :left }
}

// The first row that has a code, and the number of rows that do.
data Seen { first: Int, rows: Int }

fn count_codes(numbers: [Int?]) -> Map<Int?, Seen> {
  var counts = Map<Int?, Seen>()
  for first, code in numbers {
    counts.get_or_insert(code, Seen { first, rows: 0 }).rows += 1
  }

  counts
}
