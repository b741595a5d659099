// Finds the chains of likely links from one table to another.
import ./atlas { Atlas }
import ./plan { Plan }

pub const max_routes = 3

// The shortest few, shortest first.
pub fn routes_between(atlas: Atlas, from: Str, to: Str) -> List<Plan> {
  var waiting = Deque<Plan>(), found = List<Plan>(), visits = Map<Text, Int>()
  waiting.push_back(Plan { start: from })
  while found.size < max_routes and waiting.pop_front() is some(route) {
    end = route.steps.last()?.to else route.start
    if end == to {
      found.push(route)
      continue
    }

    // Among tables that all link to each other, there would otherwise be millions of chains to try.
    visits.get_or_insert(end, 0) += 1
    if visits[end] > max_routes { continue }
    for next in atlas.likely_neighbors(end) {
      if passes_through(route, next.target.id) { continue }
      waiting.push_back(Plan {
        start: from,
        steps: route.steps + [next.step_from(route.steps.size)],
      })
    }
  }

  found
}

fn passes_through(route: Plan, id: Str) -> Bool {
  route.start == id or route.steps.any(step => step.to == id)
}
