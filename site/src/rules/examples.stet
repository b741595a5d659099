// The codes that are to blame for a hop's lost and repeated rows.
import unicode
import ./codes { Leniency, code_of }

// A row's cell for each of the hop's pairs of columns, in their order.
pub type Parts = List<Text>

// Why a code matched nothing. Each case but the first three has the code that it nearly matched.
pub type Reason =
  | no_code
  | absent
  | never_together
  | zeros(Text)
  | capitals(Text)
  | punctuation(Text)
  | zeros_and_capitals(Text)
  | spelling(Text)

pub data Miss { code: Text, rows: Int, reason: Reason }

// A code that's on `left` rows of the trail and `right` rows of the next table.
pub data Repeat { code: Text, left: Int, right: Int }

// The codes in `rows` that aren't in `others`, with the costliest first. Those that have a blank or
// a missing code in any part are counted together.
pub fn misses(rows: [Parts], others: [Parts], leniency: Leniency) -> List<Miss> {
  present = count_codes(others, leniency)
  lookalikes =
    present.values().map(seen => seen.written).group_by(other => whole_code(other, codes.loosest))

  // A code of one part that's missed can't be there at all, so there's no need to look.
  known = if rows.first()?.size == 1 { [] } else { known_parts(others, leniency) }
  var found = List<Miss>()
  for code, seen in count_codes(rows, leniency) {
    if code is not none and present.has(code) { continue }
    reason = if code is some(parts) {
      alike = lookalikes.get(whole_code(seen.written, codes.loosest)) else []
      near_miss(seen.written, alike, leniency)
        else if has_each(known, parts) { :never_together } else { :absent }
    } else {
      :no_code
    }

    found.push(Miss { code: shown(seen.written), rows: seen.rows, reason })
  }

  found.sorted_by(miss => -miss.rows)
}

// The matching codes that are on several rows of either side, with those that make most rows first.
pub fn repeats(left: [Parts], right: [Parts], leniency: Leniency) -> List<Repeat> {
  on_right = count_codes(right, leniency)
  var found = List<Repeat>()
  for code, seen in count_codes(left, leniency) {
    other = on_right.get(code) else continue
    if code is none or seen.rows * other.rows == 1 { continue }
    found.push(Repeat { code: shown(seen.written), left: seen.rows, right: other.rows })
  }

  found.sorted_by(repeat => -repeat.left * repeat.right)
}

// Two codes may be shown alike, so this is never what they're compared by.
fn shown(written: Parts) -> Text { written.map(cell => Text(unicode.trim(cell))).join(" · ") }

fn whole_code(written: Parts, leniency: Leniency) -> List<Text>? {
  var code = List<Text>()
  for cell in written { code.push(try code_of(cell, leniency)) }
  code
}

// A code as it was first written, and the number of rows that have it.
data Seen { written: Parts, rows: Int }

fn count_codes(rows: [Parts], leniency: Leniency) -> Map<List<Text>?, Seen> {
  var counts = Map<List<Text>?, Seen>()
  for written in rows {
    counts.get_or_insert(whole_code(written, leniency), Seen { written, rows: 0 }).rows += 1
  }

  counts
}

// The codes in each column, including those on a row whose other parts are blank.
fn known_parts(rows: [Parts], leniency: Leniency) -> List<Set<Text>> {
  List.filled_by(rows.first()?.size else 0, at => {
    Set.of(rows.filter_map(written => code_of(written[at], leniency)))
  })
}

fn has_each(known: [Set<Text>], code: [Text]) -> Bool {
  for at, piece in code {
    column = known.get(at) else return false
    if not column.has(piece) { return false }
  }

  true
}

fn near_miss(written: Parts, lookalikes: [Parts], leniency: Leniency) -> Reason? {
  first = try lookalikes.first()
  if match_for(written, lookalikes, Leniency { ..leniency, ignores_zeros: true }) is some(near) {
    return :zeros(near)
  }

  if match_for(written, lookalikes, Leniency { ..leniency, ignores_case: true }) is some(near) {
    return :capitals(near)
  }

  unpunctuated = Leniency { ..leniency, ignores_punctuation: true }
  if match_for(written, lookalikes, unpunctuated) is some(near) { return :punctuation(near) }
  both = Leniency { ..leniency, ignores_zeros: true, ignores_case: true }
  if match_for(written, lookalikes, both) is some(near) { return :zeros_and_capitals(near) }

  :spelling(shown(first))
}

fn match_for(written: Parts, others: [Parts], leniency: Leniency) -> Text? {
  code = whole_code(written, leniency)
  shown(try others.first_where(other => whole_code(other, leniency) == code))
}
