// The codes that are to blame for a hop's lost and repeated rows.
import unicode
import ./codes { Leniency, code_of, has_code }

// Why a code matched nothing. Each case but the first two has the code that it nearly matched.
pub type Reason =
  | no_code
  | absent
  | zeros(Text)
  | capitals(Text)
  | zeros_and_capitals(Text)
  | spelling(Text)

pub data Miss { code: Text, rows: Int, reason: Reason }

// A code that's on `left` rows of the trail and `right` rows of the next table.
pub data Repeat { code: Text, left: Int, right: Int }

// The codes in `cells` that aren't in `others`, with the costliest first. Blanks and missing codes
// are counted together.
pub fn misses(cells: [Text], others: [Text], leniency: Leniency) -> List<Miss> {
  present = count_codes(others, leniency)
  lookalikes = others.group_by(other => skeleton(other))
  var found = List<Miss>()
  for code, seen in count_codes(cells, leniency) {
    if code is not none and present.has(code) { continue }
    reason = reason_for(seen.written, lookalikes.get(skeleton(seen.written)) else [], leniency)
    found.push(Miss { code: seen.written, rows: seen.rows, reason })
  }

  found.sorted_by(miss => -miss.rows)
}

// The matching codes that are on several rows of either side, with those that make most rows first.
pub fn repeats(left: [Text], right: [Text], leniency: Leniency) -> List<Repeat> {
  on_right = count_codes(right, leniency)
  var found = List<Repeat>()
  for code, seen in count_codes(left, leniency) {
    other = on_right.get(code) else continue
    if code is none or seen.rows * other.rows == 1 { continue }
    found.push(Repeat { code: seen.written, left: seen.rows, right: other.rows })
  }

  found.sorted_by(repeat => -repeat.left * repeat.right)
}

// A code as it was first written, and the number of rows that have it.
data Seen { written: Text, rows: Int }

fn count_codes(cells: [Text], leniency: Leniency) -> Map<Text?, Seen> {
  var counts = Map<Text?, Seen>()
  for cell in cells {
    counts.get_or_insert(code_of(cell, leniency), Seen {
      written: unicode.trim(cell),
      rows: 0,
    }).rows += 1
  }

  counts
}

fn reason_for(written: Str, lookalikes: [Text], leniency: Leniency) -> Reason {
  if not has_code(written) { return :no_code }
  if match_for(written, lookalikes, Leniency { ..leniency, ignores_zeros: true }) is some(near) {
    return :zeros(near)
  }

  if match_for(written, lookalikes, Leniency { ..leniency, ignores_case: true }) is some(near) {
    return :capitals(near)
  }

  if match_for(written, lookalikes, codes.loosest) is some(near) {
    return :zeros_and_capitals(near)
  }

  if skeleton(written).is_empty() { return :absent }
  :spelling(unicode.trim(lookalikes.first() else return :absent))
}

fn match_for(written: Str, others: [Text], leniency: Leniency) -> Text? {
  code = code_of(written, leniency)
  unicode.trim(try others.first_where(other => code_of(other, leniency) == code))
}

// What's left of a code without its spaces and punctuation. This only ever suggests a match.
fn skeleton(cell: Str) -> Text {
  loose = code_of(cell, codes.loosest) else ""
  var kept = ""
  for letter in loose.chars {
    if letter is not ' ' | '.' | ',' | '-' | '_' | '/' | '\'' | '’' { kept.push_char(letter) }
  }

  kept
}
