// What's known of a join's rows is also true of the trail's rows that a hop makes from them.
part of trail

proof fn counts_carry_over(
  tally: Tally,
  before: [Row],
  joined: [JoinedRow],
  rows: [Row],
  stop: Int,
  size: Size,
) {
  require join.describes(tally, joined, size), tally.before == before.size
  require every at, row in before { successors(rows, row) == matching.left_copies(joined, at) }
  require every at: Int { copies(rows, stop, at) == matching.right_copies(joined, at) }
  claim tally.reused == range_list(0, size).count(at => copies(rows, stop, at) > 1)
  claim tally.unused == range_list(0, size).count(at => copies(rows, stop, at) == 0)
  claim tally.lost == before.count(row => successors(rows, row) == 0)
  claim tally.repeated == before.count(row => successors(rows, row) > 1)
  claim tally.extra_copies == before.sum(row => max(successors(rows, row) - 1, 0))
  claim (tally.repeated > 0) == any row in before { successors(rows, row) > 1 }
  claim (tally.reused > 0) == any at in 0..size { copies(rows, stop, at) > 1 }
}

proof fn matches_carry_over(
  before: Trail,
  step: Step,
  target: Shared,
  left: [Int?],
  right: [Int?],
  joined: [JoinedRow],
  rows: [Row],
) {
  require every pair in pairs_of(step) { 0 <= pair.from < before.tables.size }
  require left.size == before.rows.size, right.size == target.row_count
  require every a, row in before.rows {
    every b in 0..target.row_count {
      is_match(left[a], right[b]) == before.matches(row, step, target, b)
    }
  }

  require every joined_row in joined { matching.is_sound(joined_row, left, right) }
  require matching.has_every_match(joined, left, right, left.size), rows.size == joined.size
  require every at, joined_row in joined {
    rows[at] == before.rows[joined_row.left] + [joined_row.right]
  }

  claim every row in rows {
    match row[before.tables.size] {
      some(at) => before.matches(row, step, target, at)
      none => every at in 0..target.row_count { not before.matches(row, step, target, at) }
    }
  }

  claim every row in before.rows {
    every at in 0..target.row_count {
      if before.matches(row, step, target, at) { rows.has(row + [some(at)]) }
    }
  }
}

proof fn fairness_carries_over(before: Trail, step: Step, target: Shared, rows: [Row]) {
  spec stop = before.tables.size
  spec tables = before.tables + [target]

  require every pair in pairs_of(step) { 0 <= pair.from < before.tables.size }
  require every row in rows {
    row.size == before.tables.size + 1
      and (any earlier in before.rows { earlier.is_prefix_of(row) })
      and match row[before.tables.size] {
        some(at) => before.matches(row, step, target, at)
        none => step.keeps_unmatched
      }
  }

  claim every row in rows { is_fairly_joined(row, tables, step, stop) }
  claim every at, hop in before.hops {
    every row in rows { is_fairly_joined(row, tables, hop.step, at + 1) }
  }
}

proof fn has_one_copy(rows: [Row], stops: Int, stop: Int, at: Int) {
  require 0 <= stop < stops, every row in rows { row.size == stops }
  require counts_each_once(rows, stops)
  claim copies(rows, stop, at) <= 1

  if rows.size > 0 { has_one_copy(rows[..rows.size - 1], stops, stop, at) }
}
