// The further pairs of columns that a hop could match by, and the one that the page offers.
import ./atlas { Atlas }
import ./dataset { Shared }
import ./join { Tally }
import ./links { Link }
import ./trail { ColumnPair, Step, Trail, pairs_of }

const max_tries = 20

// `shared` counts the different codes that both columns have.
pub data Candidate { pair: ColumnPair, shared: Int, is_likely: Bool }

// The pairs that she can add, from every table on the trail, with the most promising first.
pub fn candidates(before: Trail, step: Step, atlas: Atlas) -> List<Candidate> {
  // Nothing that's listed would be a fifth pair, or use a column twice.
  claim every candidate in result { is_open(candidate.pair, step) }

  // Every other link from a table on the trail is listed, and marked as it is there.
  claim every from, source in before.tables {
    offers_all(result, step, from, atlas.listed(source.id, step.to))
  }

  claim every at in 1..result.size { result[at - 1].is_likely or not result[at].is_likely }

  taken = step.pairs()
  if taken.size >= trail.max_pairs { return [] }
  var found = List<Candidate>()
  for from, source in before.tables {
    for link in atlas.between(source.id, step.to) {
      pair = ColumnPair { from, from_column: link.from_column, to_column: link.to_column }
      if taken.any(other => other.shares_column(pair)) { continue }
      found.push(Candidate { pair, shared: link.shared, is_likely: link.is_likely })
    }
  }

  found.sorted_by(candidate => (not candidate.is_likely, -candidate.shared))
}

spec fn is_open(pair: ColumnPair, step: Step) -> Bool {
  pairs_of(step).size < 4 and every taken in pairs_of(step) {
    (taken.from, taken.from_column) != (pair.from, pair.from_column)
      and taken.to_column != pair.to_column
  }
}

spec fn offers_all(found: [Candidate], step: Step, from: Int, links: [Link]) -> Bool {
  every link in links {
    pair = ColumnPair { from, from_column: link.from_column, to_column: link.to_column }
    if is_open(pair, step) {
      found.has(Candidate { pair, shared: link.shared, is_likely: link.is_likely })
    }
  }
}

// A further pair, and what the hop would do with it.
pub data Mend { pair: ColumnPair, tally: Tally }

// Of the likely pairs that cut the extra copies and leave a row matched, the one that loses least.
pub fn mend_for(before: Trail, step: Step, target: Shared, listed: [Candidate]) -> Mend? {
  // The offer's counts are those that she gets by accepting it.
  claim if result is some(mend) {
    mend.tally == before.forecast(step.with_pair(mend.pair), target)
  }

  // It's never a coincidence, never useless, and never leaves her with nothing matched.
  claim if result is some(mend) {
    (any candidate in listed { candidate.is_likely and candidate.pair == mend.pair })
      and mend.tally.extra_copies < before.forecast(step, target).extra_copies
      and mend.tally.unmatched < before.rows.size
  }

  // If any of the first twenty likely pairs would help, there's an offer, and it's no worse.
  claim every candidate in listed.filter(it => it.is_likely).first_items(20) {
    other = before.forecast(step.with_pair(candidate.pair), target)
    if 0 <= other.extra_copies < before.forecast(step, target).extra_copies
        and other.unmatched < other.before {
      result is some(mend)
        and (mend.tally.unmatched, mend.tally.extra_copies) <= (other.unmatched, other.extra_copies)
    }
  }

  tried = listed.filter(candidate => candidate.is_likely).first_items(max_tries)
  if tried.is_empty() { return none }
  extra_copies = before.forecast(step, target).extra_copies
  if extra_copies == 0 { return none }
  tried
    .map(it => Mend { pair: it.pair, tally: before.forecast(step.with_pair(it.pair), target) })
    .filter(
      mend => mend.tally.extra_copies < extra_copies and mend.tally.unmatched < mend.tally.before
    )
    .min_by(mend => (mend.tally.unmatched, mend.tally.extra_copies))
}
