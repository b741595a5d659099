// Gives the codes on the two sides of a hop numbers, which match just where the codes do. A code is
// then read once, however long it is and however often the trail repeats it.
import ./pairs

// None stands for a code that can't match anything.
pub data Numbered { left: List<Int?>, right: List<Int?> }

// A code's number is its first position on the right.
pub fn numbered<Code: Key + Copy>(left: [Code?], right: [Code?]) -> Numbered {
  claim result.left.size == left.size and result.right.size == right.size
  claim every a, code in left {
    every b, other in right { result.joins(a, b) == (code is not none and code == other) }
  }

  var firsts = Map<Code?, Int>()
  for at, code in right {
    if code is not none and not firsts.has(code) { firsts[code] = at }
  }

  Numbered { left: left.map(code => firsts.get(code)), right: right.map(code => firsts.get(code)) }
}

pub spec fn Numbered.joins(self, a: Int, b: Int) -> Bool { pairs.is_match(@left[a], @right[b]) }
