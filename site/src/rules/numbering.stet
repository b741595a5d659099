// Gives the codes on the two sides of a hop numbers, which match just where the codes do. A code is
// then read once, however long it is and however often the trail repeats it.
import ./matching

// None stands for a code that can't match anything.
pub data Numbered { left: List<Int?>, right: List<Int?> }

// What becomes of the left codes that aren't on the right. To count rows, it's quickest to give
// them none, as a blank has. To list them, each needs a number of its own.
pub type Strays = unnumbered | numbered

// A code's number is its first position, counting through the right and then the left.
pub fn numbered<Code: Key + Copy>(left: [Code?], right: [Code?], strays: Strays) -> Numbered {
  claim result.left.size == left.size and result.right.size == right.size
  claim every a, code in left {
    every b, other in right { result.joins(a, b) == (code is not none and code == other) }
  }

  var firsts = Map<Code?, Int>()
  for at, code in right {
    invariant every known, first in firsts {
      0 <= first < at and known is not none and right[first] == known
    }

    invariant every done in right[..at] { done is none or firsts.has(done) }

    if code is not none and not firsts.has(code) { firsts[code] = at }
  }

  if strays == :numbered {
    for at, code in left {
      invariant every known, first in firsts {
        known is not none and 0 <= first < right.size + at and (right + left)[first] == known
      }

      invariant every done in right { done is none or firsts.has(done) }

      if code is not none and not firsts.has(code) { firsts[code] = right.size + at }
    }
  }

  Numbered { left: left.map(code => firsts.get(code)), right: right.map(code => firsts.get(code)) }
}

pub spec fn Numbered.joins(self, a: Int, b: Int) -> Bool { matching.is_match(@left[a], @right[b]) }

// The same rows, which now match only if they do in both numberings.
pub fn Numbered.together_with(self, other: Numbered, strays: Strays) -> Numbered {
  require other.left.size == @left.size and other.right.size == @right.size
  claim result.left.size == @left.size and result.right.size == @right.size
  claim every a in 0..@left.size {
    every b in 0..@right.size { result.joins(a, b) == (@joins(a, b) and other.joins(a, b)) }
  }

  numbered(side_by_side(@left, other.left), side_by_side(@right, other.right), strays)
}

fn side_by_side(firsts: [Int?], seconds: [Int?]) -> List<(Int, Int)?> {
  List.filled_by(firsts.size, at => (try firsts[at], try seconds[at]))
}
