// Searches and sorts the rows of a combined table, by their positions in it.
import text_search
import extra/text_order
import ./codes { is_blank }
import ./dataset { Shared }
import ./totals { Place }
import ./trail { Trail }

// The rows that have all of these words, which are in lowercase and without accents.
pub fn search(trail: Trail, words: [Text]) -> List<Int> {
  all = List.filled_by(trail.rows.size, position => position)
  if words.is_empty() { return all }
  texts = trail.tables.map(visited => row_texts(visited))
  all.filter(position => words.all(word => has_word(trail.rows[position], texts, word)))
}

fn row_texts(source: Shared) -> List<Text> {
  List.filled_by(
    source.row_count,
    at => text_search.fold(source.columns.map(column => column.cells[at]).join(" ")),
  )
}

fn has_word(row: [Int?], texts: [List<Text>], word: Str) -> Bool {
  for stop, source in row {
    if source is some(at) and texts[stop][at].contains(word) { return true }
  }

  false
}

// Blanks go last in both directions.
pub fn sorted(trail: Trail, positions: [Int], place: Place, is_descending: Bool) -> List<Int> {
  column = trail.column(place.stop, place.column)
  var filled = List<(Int, Int)>(), blanks = List<Int>()
  for position in positions {
    if trail.rows[position][place.stop] is some(at) and not is_blank(column.cells[at]) {
      filled.push((position, at))
    } else {
      blanks.push(position)
    }
  }

  if column.kind == :label {
    text_order.sort_by(edit filled, ((_, at)) => column.cells[at])
  } else {
    filled.sort_with((a, b) => is_smaller(column.values[a.1], column.values[b.1]))
  }

  if is_descending { filled.reverse() }
  filled.map(((position, _)) => position) + blanks
}

// A note such as "n/a" comes before every number.
fn is_smaller(a: F64?, b: F64?) -> Bool {
  larger = b else return false
  smaller = a else return true
  smaller < larger
}
