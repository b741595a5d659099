// Writes a combined table as CSV.
import csv
import ./appearances { copy_counts }
import ./places { Place, all_places, number_places }
import ./trail { Row, Trail, cell_in }

// A browser can't hold much over 500 MB in one text, and quoting can double a cell.
pub const max_bytes = 200_000_000

// The size of all the combined table's cells. Repeats can make it far larger than its tables.
pub fn cell_bytes(trail: Trail) -> Int {
  var bytes = 0
  for stop, visited in trail.tables {
    for at, count in copy_counts(trail, stop) {
      bytes += count * visited.columns.sum(column => column.cells[at].size)
    }
  }

  bytes
}

// Every cell just as it was given.
pub fn exact_csv(trail: Trail) -> Text {
  proved require cell_bytes(trail) <= max_bytes
  claim reads_back(result, trail, all_places(trail), false)

  write(trail, csv.Writer.for_programs(','))
}

// A spreadsheet would drop leading zeros, round off long codes and run formulas, so those cells are
// marked with an apostrophe. Excel also needs a byte order mark to read accents.
pub fn spreadsheet_csv(trail: Trail) -> Text {
  proved require cell_bytes(trail) <= max_bytes
  claim result.starts_with("\u{feff}")
    and reads_back(result.bytes[3..], trail, all_places(trail), true)
  claim csv.is_formula_free(result.bytes[3..])

  numbers = number_places(trail)
  formats: List<csv.ColumnFormat> =
    all_places(trail).map(place => if numbers.has(place) { :general } else { :words })
  "\u{feff}{write(trail, csv.Writer.for_people(',', formats))}"
}

// A CSV reader finds a line of titles, and then just the combined table's rows, cell for cell. If
// the text `is_marked`, that's once the added apostrophes have been taken off.
spec fn reads_back(text: [u8], trail: Trail, places: [Place], is_marked: Bool) -> Bool {
  lines = csv.table_of(text, ',')
  lines.size == 1 + trail.rows.size and every at, row in trail.rows {
    lines[1 + at].size == places.size and every column, place in places {
      csv.reads_back_as(
        lines[1 + at][column],
        cell_in(row, trail.tables, place.stop, place.column),
        is_marked,
      )
    }
  }
}

fn write(trail: Trail, take writer: csv.Writer) -> Text {
  proved require writer.pending_text() == "" and writer.separator_byte() == ','
  spec is_marked = (old writer).escapes_formulas()
  claim reads_back(result, trail, all_places(trail), is_marked)
  claim if is_marked { csv.is_formula_free(result) }

  places = all_places(trail)
  prove places.has(Place { stop: 0, column: 0 })
  titles = places.map(
    place => "{trail.tables[place.stop].name}: {trail.column(place.stop, place.column).name}"
  )
  spec lines = [titles] + trail.rows.map(
    row => places.map(place => Text(cell_in(row, trail.tables, place.stop, place.column)))
  )
  writer.write_row(titles)
  proof csv.written_table_grows(writer.pending_text(), "", lines, 0, writer)

  for at, row in trail.rows {
    invariant writer.separator_byte() == ',' and writer.escapes_formulas() == is_marked
    invariant csv.is_written_table(writer.pending_text(), lines[..at + 1], ',', is_marked)

    spec before = writer.pending_text()
    cells = cells_of(trail, row, places)
    prove cells == lines[at + 1]
    writer.write_row(cells)
    proof csv.written_table_grows(writer.pending_text(), before, lines, at + 1, writer)
  }

  proof csv.written_table_reads_back(writer.pending_text(), lines, ',', is_marked)

  writer.take_text()
}

fn cells_of(trail: Trail, row: Row, places: [Place]) -> List<Text> {
  claim result.size == places.size
  claim every at, place in places {
    result[at] == cell_in(row, trail.tables, place.stop, place.column)
  }

  places.map(place => Text(trail.cell(row, place.stop, place.column)))
}
