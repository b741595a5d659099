// Counts what a join does to its rows. The counts are worked out without joining any, so that a
// hop can be sized up before it's taken, and they're proved to agree with the joined rows.
import ./matching {
  JoinedRow, are_in_order, has_every_match, is_sound, join_rows, left_copies, partner_counts,
  partners, right_copies,
}

pub data Tally {
  before: Int,
  after: Int,
  // The left rows that match nothing. They're also `lost`, unless they're kept.
  unmatched: Int,
  lost: Int,
  // The left rows that come out more than once, and how many rows their further copies add.
  repeated: Int,
  extra_copies: Int,
  // The right rows that come out more than once, and those that don't come out at all.
  reused: Int,
  unused: Int,
}

// Rows can be repeated even when their number doesn't grow, as when two schools share one ward.
pub fn Tally.repeats_rows(self) -> Bool { @repeated > 0 or @reused > 0 }

pub fn forecast(left: [Int?], right: [Int?], keeps_unmatched: Bool) -> Tally {
  claim foretells(result, left, right, keeps_unmatched)
  claim result.after == result.before - result.lost + result.extra_copies

  matches = partner_counts(left, right)
  uses = partner_counts(right, left)
  unmatched = matches.count(n => n == 0)
  Tally {
    before: left.size,
    after: matches.sum(n => max(n, Int(keeps_unmatched))),
    unmatched,
    lost: if keeps_unmatched { 0 } else { unmatched },
    repeated: matches.count(n => n > 1),
    extra_copies: matches.sum(n => max(n - 1, 0)),
    reused: uses.count(n => n > 1),
    unused: uses.count(n => n == 0),
  }
}

// What a tally says about the codes.
pub spec fn foretells(tally: Tally, left: [Int?], right: [Int?], keeps_unmatched: Bool) -> Bool {
  tally.before == left.size
    and tally.after == left.sum(code => max(partners(code, right), Int(keeps_unmatched)))
    and tally.unmatched == left.count(code => partners(code, right) == 0)
    and tally.lost == (if keeps_unmatched { 0 } else { tally.unmatched })
    and tally.repeated == left.count(code => partners(code, right) > 1)
    and tally.extra_copies == left.sum(code => max(partners(code, right) - 1, 0))
    and tally.reused == right.count(code => partners(code, left) > 1)
    and tally.unused == right.count(code => partners(code, left) == 0)
}

// What someone would find by counting the joined rows themselves.
pub spec fn describes(tally: Tally, joined: [JoinedRow], right_size: Int) -> Bool {
  tally.after == joined.size
    and tally.lost == range_list(0, tally.before).count(at => left_copies(joined, at) == 0)
    and tally.repeated == range_list(0, tally.before).count(at => left_copies(joined, at) > 1)
    and tally.extra_copies
      == range_list(0, tally.before).sum(at => max(left_copies(joined, at) - 1, 0))
    and tally.unused == range_list(0, right_size).count(at => right_copies(joined, at) == 0)
    and tally.reused == range_list(0, right_size).count(at => right_copies(joined, at) > 1)
}

pub spec fn has_no_row_twice(joined: [JoinedRow]) -> Bool {
  every later in 0..joined.size {
    every earlier in 0..later {
      joined[earlier].left != joined[later].left
        and (joined[later].right is none or joined[earlier].right != joined[later].right)
    }
  }
}

// Makes the rows that `tally` forecast.
pub fn join(left: [Int?], right: [Int?], keeps_unmatched: Bool, tally: Tally) -> List<JoinedRow> {
  proved require foretells(tally, left, right, keeps_unmatched)
  claim every row in result { is_sound(row, left, right) }
  claim has_every_match(result, left, right, left.size) and are_in_order(result)
  claim every row in result { keeps_unmatched or row.right is not none }
  claim describes(tally, result, right.size)
  claim tally.repeats_rows() or has_no_row_twice(result)

  joined = join_rows(left, right, keeps_unmatched)
  prove if not tally.repeats_rows() {
    every row in joined { is_only_copy(row, joined) }
  }

  proof only_copies_differ(joined)
  joined
}

spec fn is_only_copy(row: JoinedRow, joined: [JoinedRow]) -> Bool {
  left_copies(joined, row.left) <= 1
    and (if row.right is some(at) { right_copies(joined, at) <= 1 } else { true })
}

proof fn only_copies_differ(joined: [JoinedRow]) {
  claim if every row in joined { is_only_copy(row, joined) } { has_no_row_twice(joined) }

  if joined.size > 0 { only_copies_differ(joined[..joined.size - 1]) }
}
