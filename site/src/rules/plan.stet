// A trail as the reader asked for it, which is small enough to save and to undo.
import json { Json }
import ./atlas { Atlas }
import ./dataset { Shared }
import ./trail { Step, Trail }

pub data Plan { start: Text, steps: List<Step> = [] }
pub Plan is Json

pub fn plan_of(trail: Trail) -> Plan {
  claim result.start == trail.tables[0].id and result.steps.size == trail.hops.size
  claim every at, hop in trail.hops { result.steps[at] == hop.step }

  Plan { start: trail.tables[0].id, steps: trail.hops.map(hop => hop.step) }
}

// The trail at its start and after each hop. It stops short at a hop that's too large, or whose
// table has gone.
pub fn Plan.stages(self, atlas: Atlas) -> List<Trail> {
  claim result.is_empty() == (atlas.find(@start) is none) and result.size <= @steps.size + 1
  claim if result.first() is some(first) { identical(atlas.find(@start), some(first.tables[0])) }

  // Each stage has the hops that she asked for, with her settings, and no table twice.
  claim every at, stage in result { has_taken(stage, @start, @steps[..at]) }

  // The page draws each hop from the stage before it, and the whole trail from the last stage.
  claim every at in 1..result.size { leads_to(result[at - 1], @steps[at - 1], atlas, result[at]) }
  claim every stage in result { is_part_of(stage, result[result.size - 1]) }

  // It only stops short at a step that can't be taken.
  claim if 0 < result.size <= @steps.size {
    not can_take(result[result.size - 1], @steps[result.size - 1], atlas)
  }

  start = atlas.find(@start) else return []
  var stages: List<Trail> = [Trail(start)]
  for at, step in @steps {
    invariant stages.size == at + 1 and identical(stages[0].tables[0], start)
    invariant every done, stage in stages {
      has_taken(stage, @start, @steps[..done]) and is_part_of(stage, stages[at])
    }

    invariant every done in 0..at {
      leads_to(stages[done], @steps[done], atlas, stages[done + 1])
    }

    next = take_step(stages[at], step, atlas) else break
    stages.push(next)
  }

  stages
}

pub spec fn has_taken(stage: Trail, start: Str, steps: [Step]) -> Bool {
  stage.tables[0].id == start and stage.hops.size == steps.size and every at, step in steps {
    stage.hops[at].step == step
      and stage.tables[at + 1].id == step.to
      and every earlier in 0..=at { stage.tables[earlier].id != step.to }
  }
}

spec fn leads_to(before: Trail, step: Step, atlas: Atlas, after: Trail) -> Bool {
  target = atlas.find(step.to) else return false
  has_sound_pairs(before, step, target) and identical(before.hop(step, target), some(after))
}

// The whole trail begins with this stage's tables and hops, and reports its number of rows.
spec fn is_part_of(stage: Trail, whole: Trail) -> Bool {
  stop = stage.hops.size
  stop <= whole.hops.size
    and stage.hops == whole.hops[..stop]
    and identical(stage.tables, whole.tables[..stop + 1])
    and (stop == whole.hops.size or whole.hops[stop].tally.before == stage.rows.size)
}

spec fn can_take(before: Trail, step: Step, atlas: Atlas) -> Bool {
  target = atlas.find(step.to) else return false
  has_sound_pairs(before, step, target)
    and (every visited in before.tables { visited.id != step.to })
    and before.forecast(step, target).after <= trail.max_rows
}

// There are at most four, their columns are all there, and no column is in two of them.
pub spec fn has_sound_pairs(before: Trail, step: Step, target: Shared) -> Bool {
  listed = trail.pairs_of(step)
  listed.size <= 4 and every at, pair in listed {
    0 <= pair.from < before.tables.size
      and 0 <= pair.from_column < before.tables[pair.from].columns.size
      and 0 <= pair.to_column < target.columns.size
      and every earlier in 0..at {
        (listed[earlier].from, listed[earlier].from_column) != (pair.from, pair.from_column)
          and listed[earlier].to_column != pair.to_column
      }
  }
}

// The whole trail, if every hop can be taken.
pub fn Plan.walk(self, atlas: Atlas) -> Trail? {
  claim if result is some(whole) { has_taken(whole, @start, @steps) }
  claim (result is none) == (@stages(atlas).size <= @steps.size)

  stages = @stages(atlas)
  stages.get(@steps.size)
}

// A saved step may have been changed by hand, so nothing in it is taken on trust.
fn take_step(trail: Trail, step: Step, atlas: Atlas) -> Trail? {
  claim (result is not none) == can_take(trail, step, atlas)
  claim if result is some(next) { leads_to(trail, step, atlas, next) }

  target = try atlas.find(step.to)
  if not can_match_by(trail, step, target) or trail.stop_of(step.to) is not none { return none }
  trail.hop(step, target)
}

fn can_match_by(before: Trail, step: Step, target: Shared) -> Bool {
  claim result == has_sound_pairs(before, step, target)

  listed = step.pairs()
  if listed.size > trail.max_pairs { return false }
  for at, pair in listed {
    source = before.tables.get(pair.from) else return false
    has_columns =
      0 <= pair.from_column < source.columns.size and 0 <= pair.to_column < target.columns.size
    if not has_columns or listed[..at].any(earlier => earlier.shares_column(pair)) { return false }
  }

  true
}
