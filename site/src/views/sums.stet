// The sum of each column of amounts, and whether it can be trusted.
import fields
import extra/data_table
import ../rules/numbers { show_number }
import ../rules/totals { Total, totals_of }
import ../rules/trail { Trail }

data Line {
  id: Text,
  column: Text,
  source: Text,
  added_up: Text,
  counted_once: Text,
  original: Text,
  double_counts: Bool,
  leaves_out: Bool,
  unreadable: Int,
}

Line is fields.Fields

pub view Sums(walked: Trail) {
  live columns = [
    data_table.column("column", "Column", sortable: false),
    data_table.column("source", "From", sortable: false),
    data_table.column("added_up", "Plain sum", sortable: false, numeric: true),
    data_table.column("counted_once", "Each row once", sortable: false, numeric: true),
    data_table.column("original", "Original table", sortable: false, numeric: true),
    data_table.column("verdict", "The plain sum…", cell_class: "wrap", has_data: false),
  ]
  live lines = totals_of(walked).map(total => line_for(walked, total))
  live grid = data_table.table(@lines, line => line.id, @columns)

  <p class="muted">
    "The plain sum is what a spreadsheet would give you for the combined table. Rates and codes are left out, since they don't add up."
  </p>
  <data_table.Table
    table={@grid}
    label="Totals"
    class="sums"
    empty="No column here looks like an amount."
  >
    view cell(line, field) {
      match field {
        "verdict" => <Verdict line={line}/>
        "added_up" if line.double_counts => <s class="repeated">{line.added_up}</s>
        "counted_once" => <strong>{line.counted_once}</strong>
        else => "{@grid.cell_text(line, field)}"
      }
    }
  </data_table.Table>
  if @grid.page_count > 1 { <data_table.Footer table={@grid}/> }
}

view Verdict(line: Line) {
  if line.double_counts { <span class="badge warning">"double counts"</span>" " }
  if line.leaves_out { <span class="badge danger">"misses rows"</span>" " }
  if line.unreadable > 0 {
    <span class="badge">
      "skips {line.unreadable.with_noun("unreadable cell", "unreadable cells")}"
    </span>
  }

  if not line.double_counts and not line.leaves_out and line.unreadable == 0 {
    <span class="badge success">"is right"</span>
  }
}

fn line_for(walked: Trail, total: Total) -> Line {
  column = walked.column(total.place.stop, total.place.column)
  Line {
    id: "{total.place.stop}.{total.place.column}",
    column: column.name,
    source: walked.tables[total.place.stop].name,
    added_up: show_number(total.added_up, column.places),
    counted_once: show_number(total.counted_once, column.places),
    original: show_number(total.original, column.places),
    double_counts: total.double_counts,
    leaves_out: total.leaves_out,
    unreadable: total.unreadable,
  }
}
