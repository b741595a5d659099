// Writes a combined table as CSV.
import csv
import ./dataset { Column }
import ./totals { all_places }
import ./trail { Trail }

// Every cell just as it was given.
pub fn exact_csv(trail: Trail) -> Text { write(trail, csv.Writer.for_programs(',')) }

// A spreadsheet would drop leading zeros and run formulas, so those cells are marked with an
// apostrophe. Excel also needs a byte order mark to read accents.
pub fn spreadsheet_csv(trail: Trail) -> Text {
  formats = all_places(trail).map(place => format_for(trail.column(place.stop, place.column)))
  "\u{feff}{write(trail, csv.Writer.for_people(',', formats))}"
}

fn format_for(column: Column) -> csv.ColumnFormat {
  if column.kind == :label { :words } else { :general }
}

fn write(trail: Trail, take writer: csv.Writer) -> Text {
  places = all_places(trail)
  writer.write_row(
    places.map(
      place => "{trail.tables[place.stop].name}: {trail.column(place.stop, place.column).name}"
    )
  )
  for row in trail.rows {
    for place in places { writer.write_cell(trail.cell(row, place.stop, place.column)) }
    writer.end_row()
  }

  writer.take_text()
}
