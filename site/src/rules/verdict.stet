// The answer to whether two tables can join, and the routes that it rests on.
import ./atlas { Atlas }
import ./plan { Plan }
import ./routes { routes_between }
import ./trail

pub data Verdict { headline: Text, routes: List<Plan> }

pub fn verdict_on(atlas: Atlas, from: Str, to: Str) -> Verdict {
  // She's never told yes and then led to an empty table.
  claim if result.headline.starts_with("Yes") {
    result.routes.first() is some(first) and keeps_a_row(first, atlas)
  }

  routes = routes_between(atlas, from, to)
  Verdict { headline: headline_for(routes), routes }
}

// A row gets all the way, or else the route stops at a hop that would make too many.
spec fn keeps_a_row(route: Plan, atlas: Atlas) -> Bool {
  if route.walk(atlas) is some(whole) { return not whole.rows.is_empty() }
  reached = route.stages(atlas).last() else return false
  step = route.steps.get(reached.hops.size) else return false
  atlas.find(step.to) is some(target) and reached.forecast(step, target).after > trail.max_rows
}

fn headline_for(found: [Plan]) -> Text {
  shortest = found.first()
    else return "Not with these tables. No chain of likely matches leads from one to the other."
  match shortest.steps.size {
    0 => "That's the same table twice. Choose two different ones."
    1 => "Yes, they share a code."
    else =>
      "Yes, in {shortest.steps.size} hops. They share no code, but other tables bridge the gap."
  }
}
