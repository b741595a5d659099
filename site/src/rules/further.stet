// The further pairs of columns that a hop could match by.
import ./atlas { Atlas }
import ./trail { ColumnPair, Step, Trail }

// `shared` counts the different codes that both columns have.
pub data Candidate { pair: ColumnPair, shared: Int, is_likely: Bool }

// The pairs that she can add, from every table on the trail, with the most promising first.
pub fn candidates(before: Trail, step: Step, atlas: Atlas) -> List<Candidate> {
  taken = step.pairs()
  if taken.size >= trail.max_pairs { return [] }
  var found = List<Candidate>()
  for from, source in before.tables {
    for link in atlas.between(source.id, step.to) {
      pair = ColumnPair { from, from_column: link.from_column, to_column: link.to_column }
      if taken.any(other => other.shares_column(pair)) { continue }
      found.push(Candidate { pair, shared: link.shared, is_likely: link.is_likely })
    }
  }

  found.sorted_by(candidate => (not candidate.is_likely, -candidate.shared))
}
