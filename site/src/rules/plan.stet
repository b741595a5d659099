// A trail as the reader asked for it, which is small enough to save and to undo.
import json { Json }
import ./atlas { Atlas }
import ./trail { Step, Trail }

pub data Plan { start: Text, steps: List<Step> = [] }
pub Plan is Json

pub fn plan_of(trail: Trail) -> Plan {
  Plan { start: trail.tables[0].id, steps: trail.hops.map(hop => hop.step) }
}

// The trail at its start and after each hop. It stops short at a hop that's too large, or whose
// table has gone.
pub fn Plan.stages(self, atlas: Atlas) -> List<Trail> {
  start = atlas.find(@start) else return []
  var stages: List<Trail> = [Trail(start)]
  for at, step in @steps {
    next = take_step(stages[at], step, atlas) else break
    stages.push(next)
  }

  stages
}

// The whole trail, if every hop can be taken.
pub fn Plan.walk(self, atlas: Atlas) -> Trail? {
  stages = @stages(atlas)
  stages.get(@steps.size)
}

// A saved step may have been changed by hand, so nothing in it is taken on trust.
fn take_step(trail: Trail, step: Step, atlas: Atlas) -> Trail? {
  target = try atlas.find(step.to)
  source = try trail.tables.get(step.from)
  has_columns =
    0 <= step.from_column < source.columns.size and 0 <= step.to_column < target.columns.size
  if not has_columns or trail.stop_of(step.to) is not none { return none }
  trail.hop(step, target)
}
