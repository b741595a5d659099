// The columns of the combined table, and which of them hold numbers.
import ./trail { Trail }

// A column of the combined table.
pub data Place { stop: Int, column: Int }

// Every column of every table, once each and in order.
pub fn all_places(trail: Trail) -> List<Place> {
  claim every place: Place { result.has(place) == is_on(trail, place) }
  claim are_in_order(result)

  var places = List<Place>()
  for stop, visited in trail.tables {
    for column in 0..visited.columns.size {
      invariant every place: Place {
        places.has(place) == (is_on(trail, place) and comes_before(place, Place { stop, column }))
      }

      places.push(Place { stop, column })
    }
  }

  places
}

spec fn comes_before(a: Place, b: Place) -> Bool {
  a.stop < b.stop or (a.stop == b.stop and a.column < b.column)
}

spec fn are_in_order(places: [Place]) -> Bool {
  every at in 1..places.size { comes_before(places[at - 1], places[at]) }
}

pub spec fn is_on(trail: Trail, place: Place) -> Bool {
  0 <= place.stop < trail.tables.size and 0 <= place.column < trail.tables[place.stop].columns.size
}

// The columns of numbers. One that a hop matched by holds codes, whatever it looks like.
pub fn number_places(trail: Trail) -> List<Place> {
  all_places(trail).filter(
    place => trail.column(place.stop, place.column).kind != :label
      and not is_matched_by(trail, place)
  )
}

fn is_matched_by(trail: Trail, place: Place) -> Bool {
  for at, hop in trail.hops {
    for pair in hop.step.pairs() {
      if place == Place { stop: pair.from, column: pair.from_column } { return true }
      if place == Place { stop: at + 1, column: pair.to_column } { return true }
    }
  }

  false
}
