// Finds the columns whose values overlap. It looks with the loosest matching, so that a link is
// still found when one side has lost its zeros or its dashes. Whether to hop that loosely is the
// reader's choice.
import ./codes { are_same_code }
import ./dataset { Column, Dataset, is_small_number, words_of }
import ./leniency { Leniency, loosest }

// `shared` counts the different codes that both columns have.
pub data Link { from_column: Int, to_column: Int, shared: Int, is_likely: Bool }

// Every pair of columns that share a code, with the most promising first.
pub fn links_between(from: Dataset, to: Dataset) -> List<Link> {
  // Any two columns that share a code can be chosen, however unlikely they look.
  claim every from_column, a in from.columns { offers_all(result, from_column, a, to.columns) }

  // She's never led to join unrelated columns just because both hold small numbers.
  claim every link in result { is_fair(link, from, to) }

  // So a table's best link is a likely one, if it has any.
  claim likely_come_first(result)

  loose = to.columns.map(column => column.loose_codes)
  distinctive = to.columns.map(column => column.distinctive_codes)
  (loose_holders, distinctive_holders) = (holders_of_codes(loose), holders_of_codes(distinctive))
  var links = List<Link>()
  for from_column, a in from.columns {
    invariant every link in links { is_fair(link, from, to) }
    invariant every done in 0..from_column {
      offers_all(links, done, from.columns[done], to.columns)
    }

    shared = shared_counts(a.loose_codes, loose, loose_holders)
    shared_distinctive = shared_counts(a.distinctive_codes, distinctive, distinctive_holders)
    for to_column, b in to.columns {
      invariant every done in 0..from_column {
        offers_all(links, done, from.columns[done], to.columns)
      }

      invariant offers_all(links, from_column, a, to.columns[..to_column])

      overlap = Overlap { shared: shared[to_column], distinctive: shared_distinctive[to_column] }
      if overlap.shared == 0 { continue }
      links.push(Link {
        from_column,
        to_column,
        shared: overlap.shared,
        is_likely: is_likely(a, b, overlap),
      })
    }
  }

  links.sorted_by(
    link => (
      not link.is_likely,
      -link.shared,
      -shared_word_count(from.columns[link.from_column], to.columns[link.to_column]),
    )
  )
}

// The same links, as they're seen from the other table.
pub fn turned_around(links: [Link], from: Dataset, to: Dataset) -> List<Link> {
  proved require are_links(links, from, to)
  claim are_links(result, to, from)

  prove every a in from.columns {
    every b in to.columns { overlap_by_chance(a, b) == overlap_by_chance(b, a) }
  }

  turned =
    links.map(link => Link { ..link, from_column: link.to_column, to_column: link.from_column })
  prove every link in links {
    turned.has(Link { ..link, from_column: link.to_column, to_column: link.from_column })
  }

  turned
}

// All that's claimed of the links from one table to another.
pub spec fn are_links(links: [Link], from: Dataset, to: Dataset) -> Bool {
  opaque
  (every from_column, a in from.columns { offers_all(links, from_column, a, to.columns) })
    and (every link in links { is_fair(link, from, to) })
    and likely_come_first(links)
}

// If a hop could match two cells under any settings, their columns are among the links.
pub proof fn matches_are_offered(links: [Link], from: Dataset, to: Dataset, leniency: Leniency) {
  require are_links(links, from, to),
    not leniency.ignores_case
      or (codes.folding_keeps_digits() and codes.folding_keeps_punctuation())
  claim every from_column, a in from.columns {
    every to_column, b in to.columns {
      if have_a_match(a, b, leniency) {
        any link in links {
          link.from_column == from_column and link.to_column == to_column
        }
      }
    }
  }

  prove every a in from.columns {
    every b in to.columns {
      if have_a_match(a, b, leniency) {
        any code in a.loose_codes { b.loose_codes.has(code) }
      }
    }
  } by {
    matches_are_shared(a, b, leniency)
  }
}

spec fn have_a_match(a: Column, b: Column, leniency: Leniency) -> Bool {
  any first in a.cells {
    any second in b.cells { are_same_code(first, second, leniency) }
  }
}

proof fn matches_are_shared(a: Column, b: Column, leniency: Leniency) {
  require not leniency.ignores_case
    or (codes.folding_keeps_digits() and codes.folding_keeps_punctuation())
  claim if have_a_match(a, b, leniency) {
    any code in a.loose_codes { b.loose_codes.has(code) }
  }

  prove every first in a.cells {
    every second in b.cells {
      if are_same_code(first, second, leniency) {
        any code in a.loose_codes { b.loose_codes.has(code) }
      }
    }
  } by {
    codes.loosest_misses_nothing(first, second, leniency)
  }
}

spec fn likely_come_first(links: [Link]) -> Bool {
  every link in links {
    if link.is_likely { links[0].is_likely }
  }
}

spec fn offers_all(links: [Link], from_column: Int, a: Column, targets: [Column]) -> Bool {
  every to_column, b in targets {
    if any code in a.loose_codes { b.loose_codes.has(code) } {
      any link in links {
        link.from_column == from_column and link.to_column == to_column
      }
    }
  }
}

// It names a column of each table, and isn't likely if those overlap by chance.
pub spec fn is_fair(link: Link, from: Dataset, to: Dataset) -> Bool {
  a = from.columns.get(link.from_column) else return false
  b = to.columns.get(link.to_column) else return false
  not (link.is_likely and overlap_by_chance(a, b))
}

// Any two of their cells that match have a small number on one side at least. And their names have
// no word in common, or else each names something that the other doesn't.
spec fn overlap_by_chance(a: Column, b: Column) -> Bool {
  opaque
  (first, second) = (words_of(a.given_name), words_of(b.given_name))
  are_unrelated = (every word in first { not second.has(word) })
    or (has_own_subject(first, second) and has_own_subject(second, first))
  are_unrelated and every one in a.cells {
    every other in b.cells {
      if are_same_code(one, other, loosest) { is_small_number(one) or is_small_number(other) }
    }
  }
}

spec fn has_own_subject(name: [Text], other: [Text]) -> Bool {
  any word in name {
    not other.has(word) and word is not "id" | "code" | "key" | "ref" | "no" | "number"
  }
}

// How many codes two columns share, and how many of those are distinctive in both.
data Overlap { shared: Int, distinctive: Int }

// Two wide tables have thousands of pairs of columns, so each code is looked up once for them all.
fn shared_counts(own: Set<Text>, targets: [Set<Text>], holders: Map<Text, List<Int>>) -> List<Int> {
  proved require lists_holders(holders, targets)
  claim result.size == targets.size
  claim every at, other in targets {
    result[at] >= 0 and (result[at] > 0) == any code in own { other.has(code) }
  }

  var counts = List.filled(targets.size, 0)
  for code in own {
    invariant every at, other in targets {
      counts[at] >= 0
        and (counts[at] > 0) == any done in own { not _rest.has(done) and other.has(done) }
    }

    if holders.get(code) is some(found) { count_in(edit counts, found) }
  }

  counts
}

fn count_in(edit counts: List<Int>, positions: [Int]) {
  claim counts.size == (old counts).size
  claim every at, before in old counts {
    if positions.has(at) { counts[at] > before } else { counts[at] == before }
  }

  for position in positions { counts[position] += 1 }
}

// For each code, the columns that have it.
fn holders_of_codes(columns: [Set<Text>]) -> Map<Text, List<Int>> {
  claim lists_holders(result, columns)

  var holders = Map<Text, List<Int>>()
  for at, column in columns {
    invariant lists_holders(holders, columns[..at])

    spec earlier = holders
    for code in column {
      invariant every other: Text {
        every position: Int {
          is_holder(holders, other, position)
            == (is_holder(earlier, other, position)
              or (position == at and column.has(other) and not _rest.has(other)))
        }
      }

      holders.get_or_insert(code, []).push(at)
    }
  }

  holders
}

spec fn lists_holders(holders: Map<Text, List<Int>>, columns: [Set<Text>]) -> Bool {
  every code: Text {
    every at: Int {
      is_holder(holders, code, at) == (0 <= at < columns.size and columns[at].has(code))
    }
  }
}

spec fn is_holder(holders: Map<Text, List<Int>>, code: Text, at: Int) -> Bool {
  holders.get(code) is some(found) and found.has(at)
}

// Any two columns of numbers tend to overlap, so those also need names that agree.
fn is_likely(a: Column, b: Column, overlap: Overlap) -> Bool {
  proved require overlap.distinctive <= 0
    or any code in a.distinctive_codes { b.distinctive_codes.has(code) }
  claim not (result and overlap_by_chance(a, b))

  if overlap.shared * 3 < min(a.loose_codes.size, b.loose_codes.size) { return false }
  if names_agree(a, b) { return true }
  overlap.shared >= 2 and overlap.distinctive * 2 > overlap.shared
}

// "stop_id" agrees with "nearest_stop", but not with "school_id".
fn names_agree(a: Column, b: Column) -> Bool {
  (first, second) = (words_of(a.given_name), words_of(b.given_name))
  first.any(word => second.has(word)) and (is_within(first, second) or is_within(second, first))
}

// These say that a column holds codes, and not what they're the codes of.
const generic_words: List<Text> = ["id", "code", "key", "ref", "no", "number"]

fn is_within(name: [Text], other: [Text]) -> Bool {
  name.all(word => generic_words.has(word) or other.has(word))
}

fn shared_word_count(a: Column, b: Column) -> Int {
  words = words_of(b.given_name)
  words_of(a.given_name).count(word => words.has(word))
}
