// How often, and where, the rows of each table on a trail appear in the combined table.
import ./trail { Trail, copies }

pub spec fn copies_of_each(trail: Trail, stop: Int) -> [Int] {
  require 0 <= stop < trail.tables.size

  range_list(0, trail.tables[stop].row_count).map(at => copies(trail.rows, stop, at))
}

// How many times each row of a stop's table is in the combined table.
pub fn copy_counts(trail: Trail, stop: Int) -> List<Int> {
  require 0 <= stop < trail.tables.size
  claim result == copies_of_each(trail, stop)

  var counts = List.filled(trail.tables[stop].row_count, 0)
  for row in trail.rows {
    if row[stop] is some(at) { counts[at] += 1 }
  }

  counts
}

// How many of the first table's rows are in the combined table at all.
pub fn survivors(trail: Trail) -> Int {
  claim result
    == range_list(0, trail.tables[0].row_count).count(at => copies(trail.rows, 0, at) > 0)

  copy_counts(trail, 0).count(count => count > 0)
}

// Where in the combined table each row of a stop's table first appears.
pub fn first_positions(trail: Trail, stop: Int) -> List<Int?> {
  var firsts = List<Int?>.filled(trail.tables[stop].row_count, none)
  for position, row in reverse trail.rows {
    if row[stop] is some(at) { firsts[at] = position }
  }

  firsts
}
