// The further pairs of columns that a hop could match by, and the one that the page offers.
import ./atlas { Atlas }
import ./dataset { Shared }
import ./join { Tally }
import ./trail { ColumnPair, Step, Trail }

const max_tries = 20

// `shared` counts the different codes that both columns have.
pub data Candidate { pair: ColumnPair, shared: Int, is_likely: Bool }

// The pairs that she can add, from every table on the trail, with the most promising first.
pub fn candidates(before: Trail, step: Step, atlas: Atlas) -> List<Candidate> {
  taken = step.pairs()
  if taken.size >= trail.max_pairs { return [] }
  var found = List<Candidate>()
  for from, source in before.tables {
    for link in atlas.between(source.id, step.to) {
      pair = ColumnPair { from, from_column: link.from_column, to_column: link.to_column }
      if taken.any(other => other.shares_column(pair)) { continue }
      found.push(Candidate { pair, shared: link.shared, is_likely: link.is_likely })
    }
  }

  found.sorted_by(candidate => (not candidate.is_likely, -candidate.shared))
}

// A further pair, and what the hop would do with it.
pub data Mend { pair: ColumnPair, tally: Tally }

// Of the likely pairs that cut the extra copies and leave a row matched, the one that loses least.
pub fn mend_for(before: Trail, step: Step, target: Shared, listed: [Candidate]) -> Mend? {
  tried = listed.filter(candidate => candidate.is_likely).first_items(max_tries)
  if tried.is_empty() { return none }
  extra_copies = before.forecast(step, target).extra_copies
  if extra_copies == 0 { return none }
  tried
    .map(it => Mend { pair: it.pair, tally: before.forecast(step.with_pair(it.pair), target) })
    .filter(
      mend => mend.tally.extra_copies < extra_copies and mend.tally.unmatched < mend.tally.before
    )
    .min_by(mend => (mend.tally.unmatched, mend.tally.extra_copies))
}
