// What adding up a column of the combined table gives, beside what it ought to give.
import ./appearances { copies_of_each, copy_counts }
import ./codes { is_blank }
import ./dataset { Column }
import ./places { Place, is_on, number_places }
import ./trail { Trail, unwarned_rows_appear_once }

pub data Total {
  place: Place,
  // The sum of the combined table's column, as a spreadsheet would work it out.
  added_up: F64,
  // The same, with each row of the original table counted once.
  counted_once: F64,
  // The sum of the original table, including the rows that were lost.
  original: F64,
  double_counts: Bool,
  leaves_out: Bool,
  // The cells that no sum includes, since they hold something other than a number.
  unreadable: Int,
}

pub fn totals_of(trail: Trail) -> List<Total> {
  claim every total in result {
    is_on(trail, total.place)
      and sums_up(
        total,
        trail.tables[total.place.stop].columns[total.place.column],
        copies_of_each(trail, total.place.stop),
      )
  }

  // No sum double counts unless a hop has warned of it.
  claim trail.hops.any(hop => hop.tally.repeats_rows())
    or every total in result { not total.double_counts }

  amounts =
    number_places(trail).filter(place => trail.column(place.stop, place.column).kind == :amount)
  proof unwarned_rows_appear_once(trail)
  counts = List.filled_by(trail.tables.size, stop => copy_counts(trail, stop))
  amounts.map(place => total_of(place, trail.column(place.stop, place.column), counts[place.stop]))
}

// What a total has to say of a column, given how many copies each of its rows has.
spec fn sums_up(total: Total, column: Column, counts: [Int]) -> Bool {
  counts.size <= column.cells.size
    and total.double_counts
      == (any at, count in counts { column.values[at] is not none and count > 1 })
    and total.leaves_out
      == (any at, count in counts { column.values[at] is not none and count <= 0 })
    and total.unreadable == range_list(0, counts.size)
      .count(at => column.values[at] is none and not is_blank(column.cells[at]))
    and identical((total.added_up, total.counted_once, total.original), sums(column.values, counts))
}

// With each value counted for every copy, once if it has any, and once in any case.
spec fn sums(values: [F64?], counts: [Int]) -> (F64, F64, F64) {
  count = counts.last() else return (0.0, 0.0, 0.0)
  (each_copy, once, all) = sums(values, counts[..counts.size - 1])
  some(some(value)) = values.get(counts.size - 1) else return (each_copy, once, all)

  // A proof's numbers have no limit, so this one has to be brought into an Int's range.
  weight = F64(count.clamp(Int.min_value(), Int.max_value()))
  (each_copy + value * weight, if count > 0 { once + value } else { once }, all + value)
}

fn total_of(place: Place, column: Column, counts: [Int]) -> Total {
  proved require counts.size == column.cells.size
  claim result.place == place and sums_up(result, column, counts)

  var total = Total {
    place,
    added_up: 0.0,
    counted_once: 0.0,
    original: 0.0,
    double_counts: false,
    leaves_out: false,
    unreadable: 0,
  }

  for at, count in counts {
    invariant total.place == place and sums_up(total, column, counts[..at])

    value = column.values[at] else {
      if not is_blank(column.cells[at]) { total.unreadable += 1 }
      continue
    }

    total.added_up += value * F64(count)
    total.original += value
    if count > 0 { total.counted_once += value } else { total.leaves_out = true }
    if count > 1 { total.double_counts = true }
  }

  total
}
