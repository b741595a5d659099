// Joins the rows of two sides wherever their codes are equal. Each code is a number, or none if it
// can't match anything.

// One joined row, as the positions that it came from. A left row that's kept without a match has
// no right one.
pub data JoinedRow { left: Int, right: Int? }

pub spec fn is_match(a: Int?, b: Int?) -> Bool { a is not none and a == b }

pub spec fn partners(code: Int?, others: [Int?]) -> Int {
  others.count(other => is_match(code, other))
}

pub spec fn left_copies(joined: [JoinedRow], at: Int) -> Int { joined.count(row => row.left == at) }

pub spec fn right_copies(joined: [JoinedRow], at: Int) -> Int {
  joined.count(row => row.right == at)
}

pub spec fn is_sound(row: JoinedRow, left: [Int?], right: [Int?]) -> Bool {
  0 <= row.left < left.size and match row.right {
    some(at) => 0 <= at < right.size and is_match(left[row.left], right[at])
    none => partners(left[row.left], right) == 0
  }
}

// How many of `others` each code matches.
pub fn partner_counts(codes: [Int?], others: [Int?]) -> List<Int> {
  claim result.size == codes.size
  claim every at, code in codes { result[at] == partners(code, others) }

  positions = positions_by_code(others)
  codes.map(code => positions.get(code)?.size else 0)
}

pub fn join_rows(left: [Int?], right: [Int?], keeps_unmatched: Bool) -> List<JoinedRow> {
  // Only equal codes are joined, blanks never are, and no match is missed.
  claim every row in result { is_sound(row, left, right) }
  claim has_every_match(result, left, right, left.size)
  claim are_in_order(result)

  // Each row comes out once for each of its matches.
  claim every at, code in left {
    left_copies(result, at) == max(partners(code, right), Int(keeps_unmatched))
  }

  claim every at, code in right { right_copies(result, at) == partners(code, left) }
  claim result.size == left.sum(code => max(partners(code, right), Int(keeps_unmatched)))

  positions = positions_by_code(right)
  var joined = List<JoinedRow>()
  for at, code in left {
    invariant every row in joined { row.left < at and is_sound(row, left, right) }
    invariant has_every_match(joined, left, right, at)
    invariant are_in_order(joined)
    invariant every done in 0..at {
      left_copies(joined, done) == max(partners(left[done], right), Int(keeps_unmatched))
    }

    invariant every other in 0..right.size {
      right_copies(joined, other) == partners(right[other], left[..at])
    }

    invariant joined.size
      == left[..at].sum(done => max(partners(done, right), Int(keeps_unmatched)))

    proof positions_ascend(code, right, right.size)
    more = rows_for(at, positions.get(code) else [], keeps_unmatched)
    prove every other in 0..right.size {
      right_copies(more, other) == Int(is_match(code, right[other]))
    } by {
      position_is_listed_once(code, right, right.size, other)
    }

    joined.append(more)
  }

  joined
}

pub spec fn has_every_match(joined: [JoinedRow], left: [Int?], right: [Int?], end: Int) -> Bool {
  every a in 0..end {
    every b in 0..right.size {
      if is_match(left[a], right[b]) { joined.has(JoinedRow { left: a, right: b }) }
    }
  }
}

// They follow the left rows, and then the right ones, so none is there twice.
pub spec fn are_in_order(joined: [JoinedRow]) -> Bool {
  every later in 0..joined.size {
    every earlier in 0..later { comes_before(joined[earlier], joined[later]) }
  }
}

spec fn comes_before(a: JoinedRow, b: JoinedRow) -> Bool {
  a.left < b.left
    or (a.left == b.left and (a.right, b.right) is (some(first), some(second)) and first < second)
}

spec fn ascend(positions: [Int]) -> Bool {
  every later in 0..positions.size {
    every earlier in 0..later { positions[earlier] < positions[later] }
  }
}

fn rows_for(left: Int, rights: [Int], keeps_unmatched: Bool) -> List<JoinedRow> {
  claim if ascend(rights) { are_in_order(result) }
  claim result.size == max(rights.size, Int(keeps_unmatched))
  claim every right in rights { result.has(JoinedRow { left, right }) }
  claim every at: Int {
    left_copies(result, at) == if at == left { result.size } else { 0 }
  }

  claim every at: Int {
    right_copies(result, at) == rights.count(right => right == at)
  }

  if rights.is_empty() and keeps_unmatched { return [JoinedRow { left, right: none }] }
  rights.map(right => JoinedRow { left, right })
}

spec fn positions_of(code: Int?, codes: [Int?], end: Int) -> [Int] {
  range_list(0, end).filter(at => is_match(code, codes[at]))
}

// Blanks are left out, so looking one up finds nothing.
fn positions_by_code(codes: [Int?]) -> Map<Int?, List<Int>> {
  claim every code: Int? { (result.get(code)?.size else 0) == partners(code, codes) }
  claim every code: Int? {
    (result.get(code) else []) == positions_of(code, codes, codes.size)
  }

  var positions = Map<Int?, List<Int>>()
  for at, code in codes {
    invariant every other: Int? {
      (positions.get(other)?.size else 0) == partners(other, codes[..at])
    }

    invariant every other: Int? {
      (positions.get(other) else []) == positions_of(other, codes, at)
    }

    if code is not none { positions.get_or_insert(code, []).push(at) }
  }

  positions
}

proof fn position_is_listed_once(code: Int?, codes: [Int?], end: Int, at: Int) {
  require 0 <= end <= codes.size, 0 <= at < codes.size
  claim positions_of(code, codes, end).count(listed => listed == at)
    == Int(at < end and is_match(code, codes[at]))

  if end > 0 { position_is_listed_once(code, codes, end - 1, at) }
}

proof fn positions_ascend(code: Int?, codes: [Int?], end: Int) {
  require 0 <= end <= codes.size
  claim ascend(positions_of(code, codes, end))

  if end > 0 { positions_ascend(code, codes, end - 1) }
}
