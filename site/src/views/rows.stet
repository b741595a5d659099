// The rows of a trail's combined table. A trail with no hops shows its one table.
import fields
import markup
import extra/data_table { Query, ServerPage }
import ../rules/appearances { first_positions }
import ../rules/listing
import ../rules/places { Place, all_places }
import ../rules/trail { Trail }

data Line { position: Int }
Line is fields.Fields

pub view Rows(walked: Trail, label: Str) {
  var query = Query {}
  live places = all_places(walked)
  live firsts = List.filled_by(walked.tables.size, stop => first_positions(walked, stop))
  live columns = List.filled_by(@places.size, at => column_for(walked, @places[at], at))
  live found = answer(@query, walked, @places)
  live grid = data_table.table(
    @found.rows,
    line => "{line.position}",
    @columns,
    @query,
    server_total: @found.total,
    on.query: @query = value,
  )

  <div class="row">
    <data_table.Search table={@grid} label="Search the rows"/>
    if walked.hops.any(hop => hop.tally.repeats_rows()) {
      <p class="shading end">"Shaded cells are extra copies of a row."</p>
    }
  </div>
  <data_table.Table
    table={@grid}
    label={label}
    cards={false}
    class="rows"
    empty="No rows are left."
  >
    view header(index, column) {
      source = walked.tables[@places[index].stop].name
      <data_table.Header
        table={@grid}
        index={index}
        column={column}
        data-source={markup.attribute_text(source)}
      />
    }
    view cell(line, field) {
      place = place_of(field, @places) else return
      if walked.rows[line.position][place.stop] is some(at) {
        <span class.copy={@firsts[place.stop][at] != line.position}>
          {walked.column(place.stop, place.column).cells[at]}
        </span>
      } else {
        <i class="muted">"no match"</i>
      }
    }
  </data_table.Table>
  <data_table.Footer table={@grid}/>
}

fn column_for(walked: Trail, place: Place, at: Int) -> data_table.Column {
  column = walked.column(place.stop, place.column)
  data_table.column("{at}", column.name, numeric: column.kind != :label)
}

fn place_of(field: Str, places: [Place]) -> Place? { places.get(try field.to_int()) }

// A data table can only sort by the fields of a type, and these columns aren't known until the page
// runs. So its queries are answered here, as a server would answer them.
fn answer(query: Query, walked: Trail, places: [Place]) -> ServerPage<Line> {
  var positions = listing.search(walked, query.search_words())
  order = query.order("")
  if place_of(order.field, places) is some(place) {
    positions = listing.sorted(walked, positions, place, order.is_descending)
  }

  query.page_of(positions.map(position => Line { position }))
}
