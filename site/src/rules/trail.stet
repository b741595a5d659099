// A trail of hops between tables, and the combined table that it makes.
import json { Json }
import ./codes { Leniency, are_same_code, code_of, is_acceptable }
import ./dataset { Column, Shared }
import ./join { Tally, foretells }
import ./pairs { Pair }

// Two small tables can multiply into millions of rows, which would freeze the page.
pub const max_rows = 50_000

// A hop that the reader has asked for. `from` is a stop, which is a table's position on the trail,
// and `to` is the id of the table to add.
pub data Step {
  from: Int,
  from_column: Int,
  to: Text,
  to_column: Int,
  leniency: Leniency = Leniency {},
  keeps_unmatched: Bool = false,
}

pub Step is Json

pub data Hop { step: Step, tally: Tally }

// A row of the combined table. For each stop, it has the row that it took from that table, if any.
// That's how a repeated row can be told from one that only looks the same.
pub type Row = List<Int?>

pub type Trail {
  pub readonly tables: List<Shared>,
  pub readonly hops: List<Hop>,
  pub readonly rows: List<Row>,
}
  claim @tables.size == @hops.size + 1
  claim every row in @rows { row.size == @tables.size }
  claim are_distinct(@rows)
  // The reported counts run without a break from the first table to the combined one.
  claim every at, hop in @hops { hop.tally.before == reported_size(@tables, @hops, at) }
  claim @rows.size == reported_size(@tables, @hops, @hops.size)
  // Unless a hop warns of repeats, no table has a row that would be counted twice.
  claim @hops.any(hop => hop.tally.repeats_rows()) or counts_each_once(@rows, @tables.size)

spec fn reported_size(tables: [Shared], hops: [Hop], stop: Int) -> Int {
  if stop == 0 { tables[0].row_count } else { hops[stop - 1].tally.after }
}

spec fn are_distinct(rows: [Row]) -> Bool {
  every later in 0..rows.size {
    every earlier in 0..later { rows[earlier] != rows[later] }
  }
}

spec fn counts_each_once(rows: [Row], stops: Int) -> Bool {
  every later in 0..rows.size {
    every earlier in 0..later {
      every stop in 0..stops {
        rows[later][stop] is none or rows[earlier][stop] != rows[later][stop]
      }
    }
  }
}

pub fn Trail.new(start: Shared) -> Trail {
  Trail { tables: [start], hops: [], rows: List.filled_by(start.row_count, at => only_row(at)) }
}

fn only_row(at: Int) -> Row { [at] }

pub fn Trail.stop_of(self, id: Str) -> Int? { @tables.find_where(visited => visited.id == id) }

pub fn Trail.column(self, stop: Int, column: Int) -> read Column { @tables[stop].columns[column] }

pub fn Trail.cell(self, row: Row, stop: Int, column: Int) -> Str {
  at = row[stop] else return ""
  @tables[stop].columns[column].cells[at]
}

// The code that each row of the combined table would hop by.
fn Trail.left_codes(self, step: Step) -> List<Text?> {
  @rows.map(row => code_of(@cell(row, step.from, step.from_column), step.leniency))
}

fn right_codes(step: Step, target: Shared) -> List<Text?> {
  target.columns[step.to_column].cells.map(cell => code_of(cell, step.leniency))
}

// What a hop would do, without taking it.
pub fn Trail.forecast(self, step: Step, target: Shared) -> Tally {
  join.forecast(@left_codes(step), right_codes(step, target), step.keeps_unmatched)
}

// The trail after one more hop, or none if that would make too many rows.
pub fn Trail.hop(self, step: Step, target: Shared) -> Trail? {
  spec expected = @forecast(step, target)
  claim (result is none) == (expected.after > max_rows)
  claim if result is some(next) {
    next.rows.size == expected.after and next.hops == @hops + [Hop { step, tally: expected }]
  }

  // The forecast's counts are those of the new table's rows in the combined table.
  claim if result is some(next) {
    expected.reused
        == range_list(0, target.row_count).count(at => copies(next.rows, @tables.size, at) > 1)
      and expected.unused
        == range_list(0, target.row_count).count(at => copies(next.rows, @tables.size, at) == 0)
  }

  // Each new row is an old one with one more stop, and the forecast counts what became of the old.
  claim if result is some(next) {
    every row in next.rows { @rows.has(row[..@tables.size]) }
  }

  claim if result is some(next) {
    expected.before == @rows.size
      and expected.lost == @rows.count(row => successors(next.rows, row) == 0)
      and expected.repeated == @rows.count(row => successors(next.rows, row) > 1)
      and expected.extra_copies == @rows.sum(row => max(successors(next.rows, row) - 1, 0))
  }

  // It warns just when a row of either side is there twice.
  claim if result is some(next) {
    expected.repeats_rows()
      == ((any row in @rows { successors(next.rows, row) > 1 })
        or any at in 0..target.row_count { copies(next.rows, @tables.size, at) > 1 })
  }

  // No match is missed, and a row without one is kept just if she asked for that.
  claim if result is some(next) {
    every row in @rows {
      every at, cell in target.columns[step.to_column].cells {
        if are_same_code(@cell(row, step.from, step.from_column), cell, step.leniency) {
          next.rows.has(row + [some(at)])
        }
      }
    }
  }

  claim if result is some(next) {
    every row in next.rows {
      if row[@tables.size] is none {
        step.keeps_unmatched and every cell in target.columns[step.to_column].cells {
          not are_same_code(@cell(row, step.from, step.from_column), cell, step.leniency)
        }
      }
    }
  }

  claim if step.keeps_unmatched { expected.lost == 0 }

  // Two cells are only put side by side if they have the same code.
  claim if result is some(next) {
    every row in next.rows {
      if row[@tables.size] is some(at) {
        are_same_code(
          @cell(row, step.from, step.from_column),
          target.columns[step.to_column].cells[at],
          step.leniency,
        )
      }
    }
  }

  // However codes are defined, she's never given a match that she wouldn't accept.
  claim if result is some(next) {
    every row in next.rows {
      if row[@tables.size] is some(at) {
        is_acceptable(
          @cell(row, step.from, step.from_column),
          target.columns[step.to_column].cells[at],
          step.leniency,
        )
      }
    }
  }

  (left, right) = (@left_codes(step), right_codes(step, target))
  tally = join.forecast(left, right, step.keeps_unmatched)
  if tally.after > max_rows { return none }
  joined = join.join(left, right, step.keeps_unmatched, tally)
  Trail {
    tables: @tables + [target],
    hops: @hops + [Hop { step, tally }],
    rows: extended(@rows, joined, @tables.size),
  }
}

spec fn copies(rows: [Row], stop: Int, at: Int) -> Int {
  rows.count(row => 0 <= stop < row.size and row[stop] == at)
}

// How many of the rows after a hop came from this one.
spec fn successors(rows: [Row], earlier: Row) -> Int {
  rows.count(row => earlier.is_prefix_of(row))
}

// Makes a row of each pair.
fn extended(rows: [Row], joined: [Pair], stops: Int) -> List<Row> {
  proved require every row in rows { row.size == stops }
  proved require every pair in joined { 0 <= pair.left < rows.size }
  proved require are_distinct(rows) and pairs.are_in_order(joined)
  claim result.size == joined.size and are_distinct(result)
  claim every at, row in rows { successors(result, row) == pairs.left_copies(joined, at) }
  claim every at, pair in joined { result[at] == rows[pair.left] + [pair.right] }
  claim every at: Int { copies(result, stops, at) == pairs.right_copies(joined, at) }
  claim if counts_each_once(rows, stops) and join.has_no_row_twice(joined) {
    counts_each_once(result, stops + 1)
  }

  joined.map(pair => rows[pair.left] + [pair.right])
}
