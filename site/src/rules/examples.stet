// The codes that are to blame for a hop's lost and repeated rows. A trail may repeat one long cell
// in thousands of rows, and in as many different codes. So rows are compared by their codes'
// numbers, and the examples share their cells.
import unicode
import ./codes { code_of }
import ./leniency { Leniency, blame_order, loosest }
import ./numbering { Numbered, numbered }

// A column that a hop matches by, and which of its cells each row has, if any.
pub type Part { cells: List<Frozen<Text>>, picks: List<Int?> }

pub fn Part.new(cells: [Text], take picks: List<Int?>) -> Part {
  Part { cells: cells.map(cell => Frozen.of(Text(unicode.trim(cell)))), picks }
}

// The rows on one side of a hop, with a part for each of its pairs of columns, in their order.
pub type Side = List<Part>

// One row's cell in each part.
pub data Written { cells: List<Frozen<Text>> }

// Two codes may be shown alike, so this is never what they're compared by.
pub fn Written.shown(self) -> Text { @cells.map(cell => cell.value).join(" · ") }

// Why a code matched nothing.
pub type Reason =
  | no_code
  | absent
  | never_together
  // It would match `near` if the hop also ignored `by`.
  | differs(near: Written, by: Leniency)
  // It would match `near` with every box ticked, but with nothing in `blame_order`.
  | spelling(near: Written)

pub data Miss { code: Written, rows: Int, reason: Reason }

// A code that's on `left` rows of the trail and `right` rows of the next table.
pub data Repeat { code: Written, left: Int, right: Int }

// The codes in `rows` that aren't in `others`, with the costliest first. Those that have a blank or
// a missing code in any part are counted together.
pub fn misses(rows: Side, others: Side, leniency: Leniency) -> List<Miss> {
  matches = whole_codes(rows, others, leniency).left
  if not matches.has(none) { return [] }
  near = near_misses(rows, others, leniency, matches)

  // A code of one part that's missed can't be there at all, so there's no need to look.
  apart = if rows.size == 1 { [] } else { are_there_apart(rows, others, leniency) }
  var found = List<Miss>()
  for code, seen in count_codes(whole_codes(rows, rows, leniency).left) {
    if matches[seen.first] is not none { continue }
    reason = if code is none {
      :no_code
    } else {
      near.get(seen.first)
        else if apart.get(seen.first) == true { :never_together } else { :absent }
    }

    found.push(Miss { code: written_at(rows, seen.first), rows: seen.rows, reason })
  }

  found.sorted_by(miss => -miss.rows)
}

// The matching codes that are on several rows of either side, with those that make most rows first.
pub fn repeats(left: Side, right: Side, leniency: Leniency) -> List<Repeat> {
  numbers = whole_codes(left, right, leniency)
  on_right = count_codes(numbers.right)
  var found = List<Repeat>()
  for code, seen in count_codes(numbers.left) {
    other = on_right.get(code) else continue
    if code is none or seen.rows * other.rows == 1 { continue }
    found.push(Repeat { code: written_at(left, seen.first), left: seen.rows, right: other.rows })
  }

  found.sorted_by(repeat => -repeat.left * repeat.right)
}

fn written_at(rows: Side, row: Int) -> Written {
  Written {
    cells: rows.map(part => if part.picks[row] is some(at) {
      part.cells[at]
    } else {
      Frozen.of("")
    }),
  }
}

// Each row's number is the first of the `others` that has the same code in every part.
fn whole_codes(rows: Side, others: Side, leniency: Leniency) -> Numbered {
  var whole = part_codes(rows[0], others[0], leniency)
  for at in 1..rows.size {
    whole = whole.together_with(part_codes(rows[at], others[at], leniency))
  }

  whole
}

fn part_codes(part: Part, other: Part, leniency: Leniency) -> Numbered {
  by_cell = numbered(
    part.cells.map(cell => code_of(cell.value, leniency)),
    other.cells.map(cell => code_of(cell.value, leniency)),
  )
  numbered(part.picks.map(at => by_cell.left[try at]), other.picks.map(at => by_cell.right[try at]))
}

// The first row that has a code, and the number of rows that do.
data Seen { first: Int, rows: Int }

fn count_codes(numbers: [Int?]) -> Map<Int?, Seen> {
  var counts = Map<Int?, Seen>()
  for first, code in numbers {
    counts.get_or_insert(code, Seen { first, rows: 0 }).rows += 1
  }

  counts
}

// Whether each part of a row's code is in its column, even on a row whose other parts are blank.
fn are_there_apart(rows: Side, others: Side, leniency: Leniency) -> List<Bool> {
  parts = List.filled_by(rows.size, at => part_codes(rows[at], others[at], leniency).left)
  List.filled_by(parts[0].size, row => parts.all(numbers => numbers[row] is not none))
}

// A reason for each row that has none of the `matches`, but would have one with looser matching.
fn near_misses(rows: Side, others: Side, leniency: Leniency, matches: [Int?]) -> Map<Int, Reason> {
  var reasons = Map<Int, Reason>()
  for row, lookalike in whole_codes(rows, others, loosest).left {
    if matches[row] is none and lookalike is some(near) {
      reasons[row] = :spelling(written_at(others, near))
    }
  }

  for by in blame_order {
    rest = reasons.keys().filter(row => reasons[row] is :spelling(_))
    if rest.is_empty() { break }
    lookalikes = whole_codes(rows, others, leniency.plus(by)).left
    for row in rest {
      if lookalikes[row] is some(near) { reasons[row] = :differs(written_at(others, near), by) }
    }
  }

  reasons
}
