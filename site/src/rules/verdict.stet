// The answer to whether two tables can join, and the routes that it rests on.
import ./atlas { Atlas }
import ./leniency { Leniency, loosest, route_order }
import ./plan { Plan }
import ./routes { is_chain, routes_between }
import ./trail { Step, Trail }

// What every hop of a route has to ignore for a row to get through. The first that's enough counts.
pub type Prospect = exact | only_if(Leniency) | hopeless

table group_of(prospect: Prospect) -> Int {
  :exact      => 1
  :only_if(_) => 2
  :hopeless   => 3
}

// `walked` is the route's trail with exact matching, unless that's too large.
pub data Judged { route: Plan, walked: Trail?, prospect: Prospect }

pub data Verdict { headline: Text, routes: List<Judged> }

pub fn verdict_on(atlas: Atlas, from: Str, to: Str) -> Verdict {
  // She's never told yes and then led to an empty table.
  claim if result.headline.starts_with("Yes") {
    result.routes.first() is some(first) and keeps_a_row(first.route, atlas)
  }

  // Nor is she told anything else of two tables if a listed route would do.
  claim if from != to and any listed in result.routes { keeps_a_row(listed.route, atlas) } {
    result.headline.starts_with("Yes")
  }

  // No route that was found is left out, and none is changed, so each still starts out exact.
  claim is_permutation(result.routes.map(listed => listed.route), routes_between(atlas, from, to))
  claim every listed in result.routes { is_well_judged(listed, atlas) }

  found = routes_between(atlas, from, to)
  var routes = found.map(route => judge(route, atlas))
  spec unsorted = routes
  prove unsorted.map(listed => listed.route) == found
  prove every listed in unsorted { is_well_judged(listed, atlas) }
  routes.sort_by(listed => group_of(listed.prospect))
  Verdict { headline: headline_for(routes), routes }
}

// A row gets all the way, or else the route stops at a hop that would make too many.
spec fn keeps_a_row(route: Plan, atlas: Atlas) -> Bool {
  opaque
  if route.walk(atlas) is some(whole) { return not whole.rows.is_empty() }
  reached = route.stages(atlas).last() else return false
  step = route.steps.get(reached.hops.size) else return false
  atlas.find(step.to) is some(target) and reached.forecast(step, target).after > trail.max_rows
}

spec fn is_well_judged(judged: Judged, atlas: Atlas) -> Bool {
  identical(judged.walked, judged.route.walk(atlas))
    and (judged.prospect == :exact) == keeps_a_row(judged.route, atlas)
}

fn judge(route: Plan, atlas: Atlas) -> Judged {
  proved require is_chain(atlas, route)
  claim result.route == route and is_well_judged(result, atlas)

  walked = route.walk(atlas)
  if gets_through(walked) { return Judged { route, walked, prospect: :exact } }

  // Ignoring more never parts two rows, so one walk can rule out every set of boxes.
  if not gets_through(ignoring(route, loosest).walk(atlas)) {
    return Judged { route, walked, prospect: :hopeless }
  }

  for leniency in route_order {
    if gets_through(ignoring(route, leniency).walk(atlas)) {
      return Judged { route, walked, prospect: :only_if(leniency) }
    }
  }

  Judged { route, walked, prospect: :only_if(loosest) }
}

// A route that's too large to finish counts as keeping a row.
fn gets_through(walked: Trail?) -> Bool {
  whole = walked else return true
  not whole.rows.is_empty()
}

fn ignoring(route: Plan, leniency: Leniency) -> Plan {
  Plan { ..route, steps: route.steps.map(step => Step { ..step, leniency }) }
}

fn headline_for(routes: [Judged]) -> Text {
  claim result.starts_with("Yes")
    == (routes.first() is some(best)
      and best.prospect == :exact
      and not best.route.steps.is_empty())

  first = routes.first()
    else return "Not with these tables. No chain of likely matches leads from one to the other."
  hops = first.route.steps.size
  if hops == 0 {
    return "That's the same table twice. Choose two different ones."
  }

  match first.prospect {
    :exact if hops == 1 => "Yes, they share a code."
    :exact if routes.any(other => other.route.steps.size == 1) => "Yes, in {hops} hops."
    :exact => "Yes, in {hops} hops. They share no code, but other tables bridge the gap."
    :only_if(leniency) => "Only if you ignore {leniency.words()}."
    :hopeless => "Not by these routes. No row gets all the way."
  }
}
