// Searches and sorts the rows of a combined table, by their positions in it. A trail may repeat a
// long cell in thousands of rows, so cells are read in their own tables, and not for each row.
import text_search
import extra/text_order
import ./codes { is_blank }
import ./dataset { Shared }
import ./places { Place }
import ./trail { Trail }

// The rows that have all of these words, which are in lowercase and without accents.
pub fn search(trail: Trail, words: [Text]) -> List<Int> {
  var found = List.filled_by(trail.rows.size, position => position)
  if words.is_empty() { return found }
  texts = trail.tables.map(visited => row_texts(visited))
  for word in words {
    hits = texts.map(rows => rows.map(text => text.contains(word)))
    found.retain(position => has_hit(trail.rows[position], hits))
  }

  found
}

fn row_texts(source: Shared) -> List<Text> {
  List.filled_by(
    source.row_count,
    at => text_search.fold(source.columns.map(column => column.cells[at]).join(" ")),
  )
}

fn has_hit(row: [Int?], hits: [List<Bool>]) -> Bool {
  for stop, source in row {
    if source is some(at) and hits[stop][at] { return true }
  }

  false
}

// Blanks go last in both directions.
pub fn sorted(trail: Trail, positions: [Int], place: Place, is_descending: Bool) -> List<Int> {
  column = trail.column(place.stop, place.column)
  is_filled = column.cells.map(cell => not is_blank(cell))
  var filled = List<(Int, Int)>(), blanks = List<Int>()
  for position in positions {
    if trail.rows[position][place.stop] is some(at) and is_filled[at] {
      filled.push((position, at))
    } else {
      blanks.push(position)
    }
  }

  if column.kind == :label {
    ranks = ranks_of(column.cells)
    filled.sort_by(((_, at)) => ranks[at])
  } else {
    filled.sort_with((a, b) => is_smaller(column.values[a.1], column.values[b.1]))
  }

  if is_descending { filled.reverse() }
  filled.map(((position, _)) => position) + blanks
}

// How many of the cells sort before each one.
fn ranks_of(cells: [Text]) -> List<Int> {
  keys = cells.map(cell => text_order.sort_key(cell))
  in_order = keys.sorted()
  keys.map(key => in_order.partition_point(other => other < key))
}

// A note such as "n/a" comes before every number.
fn is_smaller(a: F64?, b: F64?) -> Bool {
  larger = b else return false
  smaller = a else return true
  smaller < larger
}
