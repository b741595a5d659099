// What adding up a column of the combined table gives, beside what it ought to give.
import unicode
import ./dataset { Column }
import ./trail { Trail }

// A column of the combined table.
pub data Place { stop: Int, column: Int }

pub data Total {
  place: Place,
  // The sum of the combined table's column, as a spreadsheet would work it out.
  added_up: F64,
  // The same, with each row of the original table counted once.
  counted_once: F64,
  // The sum of the original table, including the rows that were lost.
  original: F64,
  double_counts: Bool,
  leaves_out: Bool,
  // The cells that no sum includes, since they hold something other than a number.
  unreadable: Int,
}

pub fn all_places(trail: Trail) -> List<Place> {
  var places = List<Place>()
  for stop, visited in trail.tables {
    for column in 0..visited.columns.size { places.push(Place { stop, column }) }
  }

  places
}

// The columns of numbers. One that a hop matched by holds codes, whatever it looks like.
pub fn number_places(trail: Trail) -> List<Place> {
  all_places(trail).filter(
    place => trail.column(place.stop, place.column).kind != :label
      and not is_matched_by(trail, place)
  )
}

fn is_matched_by(trail: Trail, place: Place) -> Bool {
  place.stop > 0 and trail.hops[place.stop - 1].step.to_column == place.column
    or trail.hops.any(hop => hop.step.from == place.stop and hop.step.from_column == place.column)
}

pub fn totals_of(trail: Trail) -> List<Total> {
  amounts =
    number_places(trail).filter(place => trail.column(place.stop, place.column).kind == :amount)
  copies = List.filled_by(trail.tables.size, stop => copy_counts(trail, stop))
  amounts.map(place => total_of(place, trail.column(place.stop, place.column), copies[place.stop]))
}

fn total_of(place: Place, column: Column, copies: [Int]) -> Total {
  var total = Total {
    place,
    added_up: 0.0,
    counted_once: 0.0,
    original: 0.0,
    double_counts: false,
    leaves_out: false,
    unreadable: 0,
  }

  for at, count in copies {
    value = column.values[at] else {
      if not unicode.trim(column.cells[at]).is_empty() { total.unreadable += 1 }
      continue
    }

    total.added_up += value * F64(count)
    total.original += value
    if count > 0 { total.counted_once += value } else { total.leaves_out = true }
    if count > 1 { total.double_counts = true }
  }

  total
}

// How many times each row of a stop's table is in the combined table.
pub fn copy_counts(trail: Trail, stop: Int) -> List<Int> {
  var counts = List.filled(trail.tables[stop].row_count, 0)
  for row in trail.rows {
    if row[stop] is some(at) { counts[at] += 1 }
  }

  counts
}

// How many of the first table's rows are in the combined table at all.
pub fn survivors(trail: Trail) -> Int { copy_counts(trail, 0).count(copies => copies > 0) }

// Where in the combined table each row of a stop's table first appears.
pub fn first_positions(trail: Trail, stop: Int) -> List<Int?> {
  var firsts = List<Int?>.filled(trail.tables[stop].row_count, none)
  for position, row in reverse trail.rows {
    if row[stop] is some(at) { firsts[at] = position }
  }

  firsts
}
