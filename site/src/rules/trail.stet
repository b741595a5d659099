// A trail of hops between tables, and the combined table that it makes.
import json { Json }
import ./codes { are_same_code, code_of, is_acceptable }
import ./dataset { Column, Shared }
import ./join { Tally, foretells }
import ./leniency { Leniency }
import ./numbering { Numbered, Strays, numbered }
import ./matching { JoinedRow, is_match, partners }

part proofs/trail

// Two small tables can multiply into millions of rows, which would freeze the page.
pub const max_rows = 50_000

pub const max_pairs = 4

// A column of the table at the stop `from`, and the column of the next table that it has to match.
// Throughout the program, as on the page, a "pair" is two columns and never two rows.
pub data ColumnPair { from: Int, from_column: Int, to_column: Int }
pub ColumnPair is Json

pub fn ColumnPair.shares_column(self, other: ColumnPair) -> Bool {
  (@from == other.from and @from_column == other.from_column) or @to_column == other.to_column
}

// A hop that the reader has asked for. `from` is a stop, which is a table's position on the trail,
// and `to` is the id of the table to add.
//
// Saved trails have just this form, so the first pair has to stay as the loose fields `from`,
// `from_column` and `to_column`, with the rest in `further`. Call `pairs` to have them all alike.
pub data Step {
  from: Int,
  from_column: Int,
  to: Text,
  to_column: Int,
  leniency: Leniency = Leniency {},
  keeps_unmatched: Bool = false,
  further: List<ColumnPair> = [],
}

pub Step is Json

pub fn Step.first_pair(self) -> ColumnPair {
  ColumnPair { from: @from, from_column: @from_column, to_column: @to_column }
}

pub fn Step.pairs(self) -> List<ColumnPair> {
  claim result == pairs_of(self)

  [@first_pair()] + @further
}

pub spec fn pairs_of(step: Step) -> [ColumnPair] {
  [ColumnPair { from: step.from, from_column: step.from_column, to_column: step.to_column }]
    + step.further
}

pub fn Step.with_pair(self, pair: ColumnPair) -> Step {
  claim pairs_of(result) == pairs_of(self) + [pair] and result.to == @to
  claim result.leniency == @leniency and result.keeps_unmatched == @keeps_unmatched

  Step { ..self, further: @further + [pair] }
}

pub data Hop { step: Step, tally: Tally }

// A row of the combined table. For each stop, it has the row that it took from that table, if any.
// That's how a repeated row can be told from one that only looks the same.
pub type Row = List<Int?>

pub type Trail {
  pub readonly tables: List<Shared>,
  pub readonly hops: List<Hop>,
  pub readonly rows: List<Row>,
}
  claim @tables.size == @hops.size + 1
  claim every row in @rows { row.size == @tables.size }
  claim every row in @rows { is_drawn_from(row, @tables) }
  claim are_distinct(@rows)
  // However codes are defined, she's never given a match that she wouldn't accept.
  claim every at, hop in @hops {
    (every pair in pairs_of(hop.step) { 0 <= pair.from <= at })
      and every row in @rows { is_fairly_joined(row, @tables, hop.step, at + 1) }
  }

  // The reported counts run without a break from the first table to the combined one.
  claim every at, hop in @hops { hop.tally.before == reported_size(@tables, @hops, at) }
  claim @rows.size == reported_size(@tables, @hops, @hops.size)
  // Unless a hop warns of repeats, no table has a row that would be counted twice.
  claim @hops.any(hop => hop.tally.repeats_rows()) or counts_each_once(@rows, @tables.size)

spec fn reported_size(tables: [Shared], hops: [Hop], stop: Int) -> Int {
  if stop == 0 { tables[0].row_count } else { hops[stop - 1].tally.after }
}

// It has a row of the first table, and a row or none of each of the others.
spec fn is_drawn_from(row: Row, tables: [Shared]) -> Bool {
  row.size == tables.size > 0 and row[0] is not none and every stop, source in row {
    if source is some(at) { 0 <= at < tables[stop].row_count }
  }
}

// A row of the combined table is blank wherever it found no match.
pub spec fn cell_in(row: Row, tables: [Shared], stop: Int, column: Int) -> Str {
  some(some(at)) = row.get(stop) else return ""
  source = tables.get(stop) else return ""
  found = source.columns.get(column) else return ""
  found.cells.get(at) else ""
}

// What the hop to `stop` put in this row is a match that she could accept, or a gap that she chose.
spec fn is_fairly_joined(row: Row, tables: [Shared], step: Step, stop: Int) -> Bool {
  if row.get(stop) is some(none) { return step.keeps_unmatched }
  every pair in pairs_of(step) {
    is_acceptable(
      cell_in(row, tables, pair.from, pair.from_column),
      cell_in(row, tables, stop, pair.to_column),
      step.leniency,
    )
  }
}

spec fn are_distinct(rows: [Row]) -> Bool {
  every later in 0..rows.size {
    every earlier in 0..later { rows[earlier] != rows[later] }
  }
}

spec fn counts_each_once(rows: [Row], stops: Int) -> Bool {
  every later in 0..rows.size {
    every earlier in 0..later {
      every stop in 0..stops {
        rows[later][stop] is none or rows[earlier][stop] != rows[later][stop]
      }
    }
  }
}

pub fn Trail.new(start: Shared) -> Trail {
  claim identical(result.tables, [start]) and result.hops.is_empty()
  claim every at, row in result.rows { row == [some(at)] }

  Trail { tables: [start], hops: [], rows: List.filled_by(start.row_count, at => only_row(at)) }
}

fn only_row(at: Int) -> Row { [at] }

pub fn Trail.stop_of(self, id: Str) -> Int? { @tables.find_where(visited => visited.id == id) }

pub fn Trail.column(self, stop: Int, column: Int) -> read Column { @tables[stop].columns[column] }

pub fn Trail.cell(self, row: Row, stop: Int, column: Int) -> Str {
  claim result == cell_in(row, @tables, stop, column)

  at = row[stop] else return ""
  @tables[stop].columns[column].cells[at]
}

// Whether a row of the trail has the same codes as the next table's row `at`, in every pair.
spec fn Trail.matches(self, row: Row, step: Step, target: Shared, at: Int) -> Bool {
  opaque
  every pair in pairs_of(step) { @matches_by(row, pair, step.leniency, target, at) }
}

spec fn Trail.matches_by(
  self,
  row: Row,
  pair: ColumnPair,
  leniency: Leniency,
  target: Shared,
  at: Int,
) -> Bool {
  opaque
  column = target.columns.get(pair.to_column) else return false
  cell = column.cells.get(at) else return false
  are_same_code(cell_in(row, @tables, pair.from, pair.from_column), cell, leniency)
}

// The code that each row of the combined table would hop by, and that of each row of the next. The
// hop's rows, its counts and its examples all come from these numbers.
pub fn Trail.codes(self, step: Step, target: Shared, strays: Strays = :unnumbered) -> Numbered {
  claim result.left.size == @rows.size and result.right.size == target.row_count
  claim every a, row in @rows {
    every b in 0..target.row_count { result.joins(a, b) == @matches(row, step, target, b) }
  }

  var whole = @codes_by(step.first_pair(), step.leniency, target, strays: strays)
  for at, pair in step.further {
    invariant every a, row in @rows {
      every b in 0..target.row_count {
        whole.joins(a, b) == every done in pairs_of(step)[..at + 1] {
          @matches_by(row, done, step.leniency, target, b)
        }
      }
    }

    whole = whole.together_with(@codes_by(pair, step.leniency, target, strays: strays), strays)
  }

  whole
}

// Each cell is read once in its own table, and not for each row that repeats it.
pub fn Trail.codes_by(
  self,
  pair: ColumnPair,
  leniency: Leniency,
  target: Shared,
  strays: Strays = :unnumbered,
) -> Numbered {
  claim result.left.size == @rows.size and result.right.size == target.row_count
  claim every a, row in @rows {
    every b in 0..target.row_count {
      result.joins(a, b) == @matches_by(row, pair, leniency, target, b)
    }
  }

  numbers = numbered(
    @column(pair.from, pair.from_column).cells.map(cell => code_of(cell, leniency)),
    target.columns[pair.to_column].cells.map(cell => code_of(cell, leniency)),
    strays,
  )
  Numbered { left: @rows.map(row => numbers.left[try row[pair.from]]), right: numbers.right }
}

// What a hop would do, without taking it.
pub fn Trail.forecast(self, step: Step, target: Shared) -> Tally {
  // These hold even of a hop that's too large to take.
  spec others = range_list(0, target.row_count)
  spec found = @rows.map(row => others.count(at => @matches(row, step, target, at)))
  spec uses = others.map(at => @rows.count(row => @matches(row, step, target, at)))
  claim result.before == @rows.size and result.unmatched == found.count(n => n == 0)
  claim result.after == found.sum(n => max(n, Int(step.keeps_unmatched)))
  claim result.lost == if step.keeps_unmatched { 0 } else { result.unmatched }
  claim result.after == result.before - result.lost + result.extra_copies
  claim result.extra_copies >= 0
  claim result.repeated == found.count(n => n > 1) and result.reused == uses.count(n => n > 1)
  claim result.unused == uses.count(n => n == 0)

  Numbered { left, right } = @codes(step, target)
  prove every a, row in @rows {
    partners(left[a], right) == others.count(at => @matches(row, step, target, at))
  }

  prove every b in 0..target.row_count {
    partners(right[b], left) == @rows.count(row => @matches(row, step, target, b))
  }

  join.forecast(left, right, step.keeps_unmatched)
}

// The trail after one more hop, or none if that would make too many rows.
pub fn Trail.hop(self, step: Step, target: Shared) -> Trail? {
  require 0 <= step.from < @tables.size, step.further.all(pair => 0 <= pair.from < @tables.size)

  spec expected = @forecast(step, target)
  spec stop = @tables.size
  claim (result is none) == (expected.after > max_rows)
  claim if result is some(next) {
    next.rows.size == expected.after
      and next.hops == @hops + [Hop { step, tally: expected }]
      and identical(next.tables, @tables + [target])
  }

  // The forecast's counts are those of the new table's rows in the combined table.
  claim if result is some(next) {
    expected.reused == range_list(0, target.row_count).count(at => copies(next.rows, stop, at) > 1)
      and expected.unused
        == range_list(0, target.row_count).count(at => copies(next.rows, stop, at) == 0)
  }

  // Each new row is an old one with one more stop, and the forecast counts what became of the old.
  claim if result is some(next) {
    (every row in next.rows { @rows.has(row[..stop]) })
      and expected.lost == @rows.count(row => successors(next.rows, row) == 0)
      and expected.repeated == @rows.count(row => successors(next.rows, row) > 1)
      and expected.extra_copies == @rows.sum(row => max(successors(next.rows, row) - 1, 0))
  }

  // It warns just when a row of either side is there twice.
  claim if result is some(next) {
    expected.repeats_rows()
      == ((any row in @rows { successors(next.rows, row) > 1 })
        or any at in 0..target.row_count { copies(next.rows, stop, at) > 1 })
  }

  // Two rows are only put side by side if every pair matches, and a gap is only left beside one
  // that matches nothing.
  claim if result is some(next) {
    every row in next.rows {
      match row[stop] {
        some(at) => @matches(row, step, target, at)
        none => every at in 0..target.row_count { not @matches(row, step, target, at) }
      }
    }
  }

  // No match is missed, and no row is lost if she asked to keep them.
  claim if result is some(next) {
    every row in @rows {
      every at in 0..target.row_count {
        if @matches(row, step, target, at) { next.rows.has(row + [some(at)]) }
      }
    }
  }

  claim if step.keeps_unmatched { expected.lost == 0 }

  Numbered { left, right } = @codes(step, target)
  tally = join.forecast(left, right, step.keeps_unmatched)
  prove tally == expected
  if tally.after > max_rows { return none }
  joined = join.join(left, right, step.keeps_unmatched, tally)
  rows = extended(@rows, joined, @tables.size)
  proof counts_carry_over(tally, @rows, joined, rows, stop, target.row_count)
  proof matches_carry_over(self, step, target, left, right, joined, rows)
  proof fairness_carries_over(self, step, target, rows)
  Trail { tables: @tables + [target], hops: @hops + [Hop { step, tally }], rows }
}

pub proof fn a_further_pair_adds_no_rows(
  before: Trail,
  step: Step,
  stricter: Step,
  target: Shared,
) {
  require stricter.leniency == step.leniency, stricter.keeps_unmatched == step.keeps_unmatched
  require every pair in pairs_of(step) { pairs_of(stricter).has(pair) }
  claim if before.forecast(step, target) returns was
      and before.forecast(stricter, target) returns now {
    now.after <= was.after
  }

  spec others = range_list(0, target.row_count)

  prove every row in before.rows {
    others.count(at => before.matches(row, stricter, target, at))
      <= others.count(at => before.matches(row, step, target, at))
  }
}

pub proof fn punctuation_parts_no_rows(
  before: Trail,
  step: Step,
  target: Shared,
  row: Row,
  at: Int,
) {
  require not step.leniency.ignores_case
    or (codes.folding_keeps_digits() and codes.folding_keeps_punctuation())

  spec leniency = Leniency { ..step.leniency, ignores_punctuation: true }
  claim if before.matches(row, step, target, at) {
    before.matches(row, Step { ..step, leniency }, target, at)
  }

  prove every pair in pairs_of(step) {
    if before.matches_by(row, pair, step.leniency, target, at) {
      before.matches_by(row, pair, leniency, target, at)
    }
  } by {
    if target.columns.get(pair.to_column) is some(column) and column.cells.get(at) is some(cell) {
      codes.punctuation_parts_no_codes(
        cell_in(row, before.tables, pair.from, pair.from_column),
        cell,
        step.leniency,
      )
    }
  }
}

pub proof fn the_order_of_pairs_changes_nothing(
  before: Trail,
  step: Step,
  other: Step,
  target: Shared,
) {
  require other.leniency == step.leniency, other.keeps_unmatched == step.keeps_unmatched
  require is_permutation(pairs_of(step), pairs_of(other))
  claim every row: Row {
    every at: Int {
      before.matches(row, step, target, at) == before.matches(row, other, target, at)
    }
  }

  claim if before.forecast(step, target) returns one
      and before.forecast(other, target) returns another {
    one == another
  }

  prove every row: Row {
    every at: Int {
      before.matches(row, step, target, at) == before.matches(row, other, target, at)
    }
  }

  spec others = range_list(0, target.row_count)
  prove before.rows.map(row => others.count(at => before.matches(row, step, target, at)))
    == before.rows.map(row => others.count(at => before.matches(row, other, target, at)))
  prove others.map(at => before.rows.count(row => before.matches(row, step, target, at)))
    == others.map(at => before.rows.count(row => before.matches(row, other, target, at)))
}

// How many times a row of the table at `stop` is among these.
pub spec fn copies(rows: [Row], stop: Int, at: Int) -> Int {
  rows.count(row => 0 <= stop < row.size and row[stop] == at)
}

pub proof fn unwarned_rows_appear_once(walked: Trail) {
  claim walked.hops.any(hop => hop.tally.repeats_rows()) or every stop in 0..walked.tables.size {
    every at in 0..walked.tables[stop].row_count { copies(walked.rows, stop, at) <= 1 }
  }

  if not walked.hops.any(hop => hop.tally.repeats_rows()) {
    prove every stop in 0..walked.tables.size {
      every at in 0..walked.tables[stop].row_count { copies(walked.rows, stop, at) <= 1 }
    } by {
      has_one_copy(walked.rows, walked.tables.size, stop, at)
    }
  }
}

// How many of the rows after a hop came from this one.
spec fn successors(rows: [Row], earlier: Row) -> Int {
  rows.count(row => earlier.is_prefix_of(row))
}

// Makes a row of the longer trail from each joined row.
fn extended(rows: [Row], joined: [JoinedRow], stops: Int) -> List<Row> {
  proved require every row in rows { row.size == stops }
  proved require every joined_row in joined { 0 <= joined_row.left < rows.size }
  proved require are_distinct(rows) and matching.are_in_order(joined)
  claim result.size == joined.size and are_distinct(result)
  claim every at, row in rows { successors(result, row) == matching.left_copies(joined, at) }
  claim every at, joined_row in joined { result[at] == rows[joined_row.left] + [joined_row.right] }
  claim every at: Int {
    copies(result, stops, at) == matching.right_copies(joined, at)
  }

  claim if counts_each_once(rows, stops) and join.has_no_row_twice(joined) {
    counts_each_once(result, stops + 1)
  }

  joined.map(joined_row => rows[joined_row.left] + [joined_row.right])
}
