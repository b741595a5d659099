// Compares two columns of a combined table, without being fooled by its repeated rows.
import ./places { Place, all_places, number_places }
import ./trail { Trail }

// One long cell may be the label of thousands of dots.
const max_label_bytes = 120

// How the several rows that one dot stands for become one number.
pub type Way = total | average

pub data Measure { place: Place, way: Way }
pub data Dot { label: Text, x: F64, y: F64 }

pub fn measures_of(trail: Trail) -> List<Measure> {
  var measures = List<Measure>()
  for place in number_places(trail) {
    if trail.column(place.stop, place.column).kind == :amount {
      measures.push(Measure { place, way: :total })
    }

    measures.push(Measure { place, way: :average })
  }

  measures
}

// A dot for each row of the table at the stop `unit` that has a number for both measures.
pub fn dots(trail: Trail, unit: Int, across: Measure, up: Measure) -> List<Dot> {
  claim every dot in result { dot.label.size <= max_label_bytes }

  (xs, ys) = (measure_each(trail, unit, across), measure_each(trail, unit, up))
  var found = List<Dot>()
  for at, label in labels_for(trail, unit) {
    if xs[at] is some(x) and ys[at] is some(y) { found.push(Dot { label, x, y }) }
  }

  found
}

fn measure_each(trail: Trail, unit: Int, measure: Measure) -> List<F64?> {
  column = trail.column(measure.place.stop, measure.place.column)
  related_rows(trail, unit, measure.place.stop)
    .map(rows => boil_down(rows.filter_map(at => column.values[at]), measure.way))
}

fn boil_down(values: [F64], way: Way) -> F64? {
  if values.is_empty() { return none }
  if way == :total { values.sum() } else { mean(values) }
}

// For each row at the stop `unit`, the rows at the stop `other` that it was joined to, once each.
fn related_rows(trail: Trail, unit: Int, other: Int) -> List<List<Int>> {
  var related = List.filled(trail.tables[unit].row_count, List<Int>()), seen = Set<(Int, Int)>()
  for row in trail.rows {
    (some(own), some(joined)) = (row[unit], row[other]) else continue
    if seen.add((own, joined)) { related[own].push(joined) }
  }

  related
}

// Takes the column that best tells the dots apart, and prefers names to codes.
fn labels_for(trail: Trail, unit: Int) -> List<Text> {
  claim every label in result { label.size <= max_label_bytes }

  related = List.filled_by(trail.tables.size, stop => related_rows(trail, unit, stop))
  places = all_places(trail).filter(place => related[place.stop].all(rows => rows.size <= 1))
  choices = places.map(place => related[place.stop].map(rows => label_from(trail, place, rows)))
  choices.max_by(
    labels => (Set.of(labels).size, labels.sum(label => label.bytes.count(byte => byte >= 'A')))
  ) else panic("the unit's own columns are always a choice")
}

fn label_from(trail: Trail, place: Place, rows: [Int]) -> Text {
  claim result.size <= max_label_bytes

  trail.column(place.stop, place.column).cells[rows.first() else return ""]
    .first_bytes(max_label_bytes)
}

// Pearson's r, or none if there are too few dots or either measure never varies.
pub fn correlation(found: [Dot]) -> F64? {
  if found.size < 3 or not varies(found.map(dot => dot.x)) or not varies(found.map(dot => dot.y)) {
    return none
  }

  (x, y) = (mean(found.map(dot => dot.x)), mean(found.map(dot => dot.y)))
  spread = found.sum(dot => (dot.x - x) * (dot.x - x)) * found.sum(dot => (dot.y - y) * (dot.y - y))
  found.sum(dot => (dot.x - x) * (dot.y - y)) / spread.sqrt()
}

// Sums and averages that ought to be equal can differ in their last digits.
fn varies(values: [F64]) -> Bool {
  values.any(value => (value - values[0]).abs() > max(value.abs() * 1e-11, 1e-9))
}

fn mean(values: [F64]) -> F64 { values.sum() / F64(values.size) }
