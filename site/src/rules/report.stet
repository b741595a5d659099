// Everything that the page says about one hop, whether or not it has been taken.
import ./dataset { Shared }
import ./examples { Examples, Miss, Repeat }
import ./join { Tally }
import ./leniency { Leniency, rescue_order }
import ./totals { Total }
import ./trail { Step, Trail }

// The hop's settings once `added` is ignored too, and how many more rows they would match.
pub data Rescue { added: Leniency, leniency: Leniency, rows: Int }

// A column whose sum this hop throws off.
pub data Inflated { column: Text, places: Int, total: Total }

pub data Report {
  tally: Tally,
  misses: List<Miss>,
  unused: List<Miss>,
  repeats: List<Repeat>,
  rescue: Rescue?,
  inflated: List<Inflated>,
}

pub fn report_on(before: Trail, step: Step, target: Shared) -> Report {
  claim result.tally == before.forecast(step, target)

  // "Match them" matches as many more rows as it says.
  claim if result.rescue is some(rescue) {
    after = before.forecast(Step { ..step, leniency: rescue.leniency }, target)
    0 < rescue.rows == result.tally.unmatched - after.unmatched
  }

  tally = before.forecast(step, target)
  blamed = Examples(before, step, target)
  misses = blamed.misses(:left)
  has_near_miss = misses.any(miss => miss.reason is :differs(_, _) | :spelling(_))
  Report {
    tally,
    unused: blamed.misses(:right),
    repeats: blamed.repeats(),
    rescue: if has_near_miss { rescue_for(before, step, target, tally.unmatched) } else { none },
    inflated: if before.hop(step, target) is some(after) { inflated_by(tally, after) } else { [] },
    misses,
  }
}

// A code's reason only names one of the ways to match it, so each is tried on the hop itself.
fn rescue_for(before: Trail, step: Step, target: Shared, unmatched: Int) -> Rescue? {
  for added in rescue_order {
    leniency = step.leniency.plus(added)
    if leniency == step.leniency { continue }
    rows = unmatched - before.forecast(Step { ..copy step, leniency }, target).unmatched
    if rows > 0 { return Rescue { added, leniency, rows } }
  }

  none
}

// One example from each side that the hop repeats.
fn inflated_by(tally: Tally, after: Trail) -> List<Inflated> {
  wrong = totals.totals_of(after)
    .filter(total => total.double_counts and total.added_up != total.counted_once)
  last_stop = after.hops.size
  var chosen = List<Total>()
  if tally.repeated > 0 and wrong.first_where(it => it.place.stop < last_stop) is some(total) {
    chosen.push(total)
  }

  if wrong.first_where(it => it.place.stop == last_stop) is some(total) { chosen.push(total) }
  chosen.map(total => {
    column = after.column(total.place.stop, total.place.column)
    Inflated { column: column.name, places: column.places, total }
  })
}
