// Walks generated trails through generated tables, and compares all that the page reports with
// nested loops. The model shares no code with the page.
import random
import test_tabs { BrowserTab, css }
import ./helpers { add_pair, download_rows, open_with, row_counts }

with test_tabs

table Cell | text: Str | word: Str | is_padded: Bool | is_upper: Bool | is_dashed: Bool {
  blank    | ""        | ""        | false           | false          | false
  missing  | "N/A"     | ""        | false           | false          | false
  plain    | "7a"      | "7a"      | false           | false          | false
  padded   | "007a"    | "7a"      | true            | false          | false
  upper    | "7A"      | "7a"      | false           | true           | false
  dashed   | "7-a"     | "7a"      | false           | false          | true
  other    | "9"       | "9"       | false           | false          | false
}

table Setting | label: Str {
  zeros       | "Ignore leading zeros"
  capitals    | "Ignore capitals"
  punctuation | "Ignore punctuation"
  unmatched   | "Keep unmatched rows"
}

// A term is written with 5 in place of 7, so that it's never linked with a code.
data Line { code: Cell, term: Cell }

// Every hop matches by code. It may also match by the term of the stop `term_from`.
data ModelHop { from: Int, settings: List<Setting>, term_from: Int? = none }

type Move = hop | toggle | pair | remove | undo | reload

// Every walk makes these moves. Its tables, stops and settings are drawn at random.
const moves: List<Move> = [
  :hop, :hop, :toggle, :toggle, :pair, :remove, :undo, :undo, :toggle, :pair, :reload, :remove,
  :hop,
]

// The tables are hopped to in this order.
const names: List<Text> = ["Ants", "Bees", "Cows"]

// For each table, the rows that a row of the combined table came from.
type ModelRow = List<Int?>

fn are_matched(a: Cell, b: Cell, settings: [Setting]) -> Bool {
  a.word != ""
    and a.word == b.word
    and (settings.has(:zeros) or a.is_padded == b.is_padded)
    and (settings.has(:capitals) or a.is_upper == b.is_upper)
    and (settings.has(:punctuation) or a.is_dashed == b.is_dashed)
}

data Outcome {
  rows: List<ModelRow>,
  before: Int = 0,
  unmatched: Int = 0,
  lost: Int = 0,
  extra: Int = 0,
  // The rows that are there more than once, from the trail and from the next table.
  repeated: Int = 0,
  reused: Int = 0,
  offer: Text? = none,
}

fn Outcome.repeats(self) -> Bool { @repeated + @reused > 0 }

fn line_in(row: ModelRow, tables: [List<Line>], stop: Int) -> Line {
  tables[stop][row[stop] else return Line { code: :blank, term: :blank }]
}

fn outcome_of(rows: [ModelRow], tables: [List<Line>], hop: ModelHop, to: Int) -> Outcome {
  var made = Outcome { rows: [], before: rows.size }
  for row in rows {
    var found = List<Int?>()
    for at, other in tables[to] {
      if not are_matched(line_in(row, tables, hop.from).code, other.code, hop.settings) { continue }
      if hop.term_from is some(stop)
          and not are_matched(line_in(row, tables, stop).term, other.term, hop.settings) {
        continue
      }

      found.push(at)
    }

    if found.is_empty() { made.unmatched += 1 }
    if found.is_empty() and hop.settings.has(:unmatched) { found.push(none) }
    if found.is_empty() { made.lost += 1 } else { made.extra += found.size - 1 }
    if found.size > 1 { made.repeated += 1 }
    for source in found { made.rows.push(row + [source]) }
  }

  for at in 0..tables[to].size {
    if made.rows.count(row => row[to] == at) > 1 { made.reused += 1 }
  }

  made
}

fn term_pair(stop: Int) -> Text { "{names[stop]}: term = term" }

fn offer_for(rows: [ModelRow], tables: [List<Line>], hop: ModelHop, to: Int) -> Text? {
  if hop.term_from is not none { return none }
  extra = outcome_of(rows, tables, hop, to).extra
  var offer: Text? = none, best = (rows.size, 0)
  for stop in 0..to {
    tried = outcome_of(rows, tables, ModelHop { ..hop, term_from: stop }, to)
    if tried.extra >= extra or (tried.unmatched, tried.extra) >= best { continue }
    best = (tried.unmatched, tried.extra)
    offer = "Also matching by {term_pair(stop)} would make "
      + "{tried.rows.size.with_noun("row", "rows")}, with {tried.unmatched} unmatched."
  }

  offer
}

// The first is the first table by itself, and each of the others is a hop's.
fn outcomes_of(tables: [List<Line>], hops: [ModelHop]) -> List<Outcome> {
  first: List<ModelRow> = List.filled_by(tables[0].size, at => [some(at)])
  var outcomes: List<Outcome> = [Outcome { rows: first }]
  for at, hop in hops {
    offer = offer_for(outcomes[at].rows, tables, hop, at + 1)
    outcomes.push(Outcome { ..outcome_of(outcomes[at].rows, tables, hop, at + 1), offer })
  }

  outcomes
}

// Each row has a tag of its own, so that one can't pass for another.
fn line_for(tables: [List<Line>], stop: Int, source: Int?) -> List<Text> {
  at = source else return ["", "", ""]
  line = tables[stop][at]
  [line.code.text, line.term.text.replace("7", "5"), "{names[stop]} {at}"]
}

fn cells_for(tables: [List<Line>], row: ModelRow) -> List<Text> {
  List.filled_by(row.size, stop => line_for(tables, stop, row[stop])).flat_map(cells => cells)
}

fn text_of(tables: [List<Line>], stop: Int) -> Text {
  lines = List.filled_by(tables[stop].size, at => line_for(tables, stop, at).join("\t"))
  "code\tterm\ttag\n{lines.join("\n")}"
}

// Checks the ledger, the warning and the offer that are inside the element `within`.
fn expect_hop(tab: BrowserTab, within: Str, outcome: Outcome, name: Str) {
  expect tab.texts(css("{within} .ledger dd"))
    == ["{outcome.before}", "−{outcome.lost}", "+{outcome.extra}", "{outcome.rows.size}"]
  expect tab.count(css("{within} .double-count")) == Int(outcome.repeats())
  expect tab.texts(css("{within} .mend p")).join("") == (outcome.offer else "")
  if outcome.repeated > 0 {
    repeated = outcome.repeated.with_noun("row", "rows")
    expect tab.texts(css("{within} .ledger .repeated dt")) == ["Extra copies of {repeated}"]
    expect tab.has_text(css("{within} .double-count"), "This hop repeats {repeated} of your trail")
  }

  if outcome.reused > 0 {
    reused = outcome.reused.with_noun("row", "rows")
    expect tab.has_text(css("{within} .double-count"), " {reused} of {name}.")
  }
}

// Takes a hop by way of its preview, and checks its forecasts on the way.
fn take_hop(tab: BrowserTab, tables: [List<Line>], hops: [ModelHop], hop: ModelHop) {
  name = names[hops.size + 1]
  tab.click("Center {names[hop.from]}")
  exact = outcomes_of(tables, hops + [ModelHop { from: hop.from, settings: [] }])[hops.size + 1]
  card = `.choice:has([aria-label="Hop to ` + name + `"])`
  expect tab.texts(css("{card} .outcome"))
    == ["{exact.before} → {exact.rows.size.with_noun("row", "rows")}"]
  expect tab.count(css("{card} .caution")) == Int(exact.repeats())

  tab.click("Preview {name}")
  for setting in hop.settings { tab.click(css("dialog label", text: setting.label)) }
  if hop.term_from is some(stop) { add_pair(tab, name, term_pair(stop)) }
  expected = outcomes_of(tables, hops + [hop])[hops.size + 1]
  expect_hop(tab, "dialog", expected, name)
  tab.click("Take this hop")
}

fn expect_trail(tab: BrowserTab, tables: [List<Line>], hops: [ModelHop]) {
  outcomes = outcomes_of(tables, hops)
  expect row_counts(tab) == outcomes.map(outcome => "{outcome.rows.size}")
  for at in 1..outcomes.size {
    expect_hop(tab, "#hop-{at}", outcomes[at], names[at])
    expect tab.texts(css(".river li:nth-child({at}) .lost")).join("")
      == if outcomes[at].lost > 0 { "{outcomes[at].lost} lost" } else { "" }
  }

  rows = outcomes[hops.size].rows
  expect tab.texts(css("#combined hgroup p"))
    == ["{rows.size.with_noun("row", "rows")} from {outcomes.size.with_noun("table", "tables")}."]
  if not hops.is_empty() {
    reached = Set.of(rows.map(row => row[0])).size
    expect tab.has_text(css("#trail hgroup p"), ", {reached} reached the end, as {rows.size} row")
  }

  // The page shows 25 rows at a time, and has nothing to show of a blank cell.
  expect tab.texts(css(".rows td span")).filter(text => text != "")
    == rows.first_items(25).flat_map(row => cells_for(tables, row)).filter(text => text != "")

  expect download_rows(tab, :exact) == rows.map(row => cells_for(tables, row))
}

// A walk takes seconds, so there are a few seeds here in place of generated parameters.
test "the page agrees with nested loops, whatever she does to her trail" {
  set_time_limit(5m)
  var rng = random.new(each(0..8))

  // Any two tables share a code and one term, so that each hop is on offer, and its card goes by
  // code.
  var tables: List<List<Line>> =
    [Cell.padded, :dashed, :upper].map(code => [Line { code, term: :plain }])
  terms: List<Cell> = [:plain, :plain, :padded, :upper, :dashed, :blank, :missing]
  for edit lines in tables {
    for _ in 0..rng.below(5) {
      lines.push(Line {
        code: Cell.all[rng.below(Cell.all.size)],
        term: terms[rng.below(terms.size)],
      })
    }

    rng.shuffle(edit lines)
  }

  texts = List.filled_by(tables.size, stop => text_of(tables, stop))
  tab = open_with([(names[0], texts[0]), (names[1], texts[1]), (names[2], texts[2])])
  var hops = List<ModelHop>(), history = List<List<ModelHop>>()
  for move in moves {
    if move is :hop | :toggle | :pair | :remove { history.push(hops) }
    match move {
      :hop => {
        var hop = ModelHop { from: rng.below(hops.size + 1), settings: [] }
        for setting in Setting.all {
          if rng.below(2) == 0 { hop.settings.push(setting) }
        }

        if rng.below(4) == 0 { hop.term_from = rng.below(hops.size + 1) }
        take_hop(tab, tables, hops, hop)
        hops.push(hop)
      }
      :toggle => {
        (at, setting) = (rng.below(hops.size), Setting.all[rng.below(Setting.all.size)])
        tab.click(css("#hop-{at + 1} label", text: setting.label))
        hops[at].settings = Setting.all.filter(it => hops[at].settings.has(it) != (it == setting))
      }
      :pair => {
        at = rng.below(hops.size)
        if hops[at].term_from.take() is not none {
          tab.click(css("#hop-{at + 1} .further button"))
        } else {
          stop = rng.below(at + 1)
          add_pair(tab, names[at + 1], term_pair(stop))
          hops[at].term_from = stop
        }
      }
      :remove => {
        at = rng.below(hops.size)
        tab.click("Remove the hop to {names[at + 1]}")
        hops.truncate(at)
      }
      :undo => {
        tab.click("Undo")
        hops = history.pop() else panic("there's a move to undo")
      }
      :reload => {
        tab.reload()
        history.clear()
      }
    }

    expect tab.is_disabled("Undo") == history.is_empty()
    expect_trail(tab, tables, hops)
  }
}
