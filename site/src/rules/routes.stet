// Finds the chains of likely links from one table to another.
import ./atlas { Atlas }
import ./leniency { strictest }
import ./plan { Plan }

pub const max_routes = 3

// The shortest, and then a few other short ones in order. Those may leave out a roundabout chain.
pub fn routes_between(atlas: Atlas, from: Str, to: Str) -> List<Plan> {
  claim result.size <= max_routes
  claim every route in result {
    is_route(atlas, route, from) and stop_on(route, route.steps.size) == to
  }

  claim every route in result { is_chain(atlas, route) }

  if atlas.find(from) is none { return [] }
  var waiting = Deque<Plan>(), found = List<Plan>(), visits = Map<Text, Int>()
  waiting.push_back(Plan { start: from })
  while found.size < max_routes and waiting.pop_front() is some(route) {
    invariant every open in waiting { is_route(atlas, open, from) and is_chain(atlas, open) }

    end = route.steps.last()?.to else route.start
    if end == to {
      found.push(route)
      continue
    }

    // Among tables that all link to each other, there would otherwise be millions of chains to try.
    visits.get_or_insert(end, 0) += 1
    if visits[end] > max_routes { continue }
    for next in atlas.likely_neighbors(end) {
      if passes_through(route, next.target.id) { continue }
      longer = Plan { start: from, steps: route.steps + [next.step_from(route.steps.size)] }
      prove is_route(atlas, longer, from)
      prove is_chain(atlas, longer)
      waiting.push_back(longer)
    }
  }

  found
}

// Each hop goes on from the last, and matches exactly, by just one likely link.
spec fn is_route(atlas: Atlas, route: Plan, from: Str) -> Bool {
  route.start == from and every at, step in route.steps {
    step.from == at
      and step.further.is_empty()
      and step.leniency == strictest
      and atlas.listed(stop_on(route, at), step.to).first() is some(link)
      and link.is_likely
      and (link.from_column, link.to_column) == (step.from_column, step.to_column)
  }
}

// Its tables and columns are all there, and no table is on it twice.
pub spec fn is_chain(atlas: Atlas, route: Plan) -> Bool {
  atlas.find(route.start) is not none and every at, step in route.steps {
    step.from == at
      and step.further.is_empty()
      and atlas.find(stop_on(route, at)) is some(source)
      and atlas.find(step.to) is some(target)
      and 0 <= step.from_column < source.columns.size
      and 0 <= step.to_column < target.columns.size
      and every earlier in 0..=at { stop_on(route, earlier) != step.to }
  }
}

spec fn stop_on(route: Plan, stop: Int) -> Text { route.steps.get(stop - 1)?.to else route.start }

fn passes_through(route: Plan, id: Str) -> Bool {
  route.start == id or route.steps.any(step => step.to == id)
}
