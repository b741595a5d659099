// The reader's trail, and the table that she has centered. Each tab has its own.
import storage
import extra/undo
import widgets/toasts
import ./library
import ./rules/dataset { Shared }
import ./rules/plan { Plan, plan_of }
import ./rules/trail { Step, Trail }

// A first visit begins one hop along, so that there's something to see.
const opening = Plan {
  start: "school_results",
  steps: [Step { from: 0, from_column: 0, to: "school_directory", to_column: 0 }],
}

live saved_plan = storage.slot("trail", opening, area: :session)
live saved_center = storage.slot("center", Text(""), area: :session)
var history = undo.History<Plan>.new()

// The plan keeps its hops while a table is away, though the stages stop short of it.
pub live has_hops = not @saved_plan.value.steps.is_empty()
pub live stages: List<Trail> = or_center_alone(@saved_plan.value.stages(library.all))
pub live whole: Trail = @stages[@stages.size - 1]
pub live center: Shared = library.all.find(@saved_center.value) else @whole.tables[@whole.hops.size]
pub live is_cut_short = @whole.hops.size < @saved_plan.value.steps.size
pub live can_undo = @history.can_undo()

// What a hop from the center would extend. Looking at a table off the trail doesn't lose the trail.
pub live is_off_trail = @whole.stop_of(@center.id) is none
pub live base: Trail = if @is_off_trail { Trail(@center) } else { @whole }
pub live center_stop = @base.stop_of(@center.id) else panic("the base has the center")

fn or_center_alone(take walked: List<Trail>) -> List<Trail> {
  if not walked.is_empty() { return walked }
  [Trail(library.all.find(@saved_center.value) else library.all.tables[0])]
}

pub fn center_on(id: Str) {
  if not @has_hops { @saved_plan.set(Plan { start: id }) }
  @saved_center.set(id)
}

pub fn hop(step: Step) {
  var longer = plan_of(@base)
  longer.steps.push(step)
  follow(longer)
}

// The hops after this one are taken again from its new rows.
pub fn revise(at: Int, step: Step) {
  var revised = plan_of(@whole)
  revised.steps[at] = step
  _ = change_to(revised)
}

pub fn keep_first(hop_count: Int) { follow(plan_of(@stages[hop_count])) }

pub fn start_over() { follow(Plan { start: @center.id }) }

// Replaces the trail, and centers its last table.
pub fn follow(next: Plan) {
  if change_to(next) { center_on_end() }
}

pub fn take_back() {
  var earlier = copy @saved_plan.value
  if not @history.undo(edit earlier) { return }
  @saved_plan.set(earlier)
  center_on_end()
}

fn center_on_end() { @saved_center.set(@whole.tables[@whole.hops.size].id) }

// Returns false, and leaves the trail alone, if any hop would be too large.
fn change_to(next: Plan) -> Bool {
  if next.walk(library.all) is none {
    toasts.show(
      "That would make over {trail.max_rows.with_commas()} rows, so your trail is unchanged.",
      kind: :warning,
    )
    return false
  }

  if next != @saved_plan.value { @history.record(@saved_plan.value) }
  @saved_plan.set(next)
  true
}
