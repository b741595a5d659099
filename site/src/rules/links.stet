// Finds the columns whose values overlap. It looks with the loosest matching, so that a link is
// still found when one side has lost its zeros. Whether to hop that loosely is the reader's choice.
import ./dataset { Column, Dataset, words_of }
import ./numbers { read_number }

// `shared` counts the different codes that both columns have.
pub data Link { from_column: Int, to_column: Int, shared: Int, is_likely: Bool }

// Every pair of columns that share a code, with the most promising first.
pub fn links_between(from: Dataset, to: Dataset) -> List<Link> {
  var links = List<Link>()
  for from_column, a in from.columns {
    for to_column, b in to.columns {
      shared = shared_codes(a, b)
      if shared.is_empty() { continue }
      links.push(Link {
        from_column,
        to_column,
        shared: shared.size,
        is_likely: is_likely(a, b, shared),
      })
    }
  }

  links.sorted_by(
    link => (
      not link.is_likely,
      -link.shared,
      -shared_word_count(from.columns[link.from_column], to.columns[link.to_column]),
    )
  )
}

fn shared_codes(a: Column, b: Column) -> List<Text> {
  if a.loose_codes.size > b.loose_codes.size { return shared_codes(b, a) }
  var shared = List<Text>()
  for code in a.loose_codes {
    if b.loose_codes.has(code) { shared.push(code) }
  }

  shared
}

// Any two columns of numbers tend to overlap, so those also need names that have something in
// common.
fn is_likely(a: Column, b: Column, shared: [Text]) -> Bool {
  if shared.size * 3 < min(a.loose_codes.size, b.loose_codes.size) { return false }
  if shared_word_count(a, b) > 0 { return true }
  shared.size >= 2 and shared.count(code => is_distinctive(code)) * 2 > shared.size
}

fn shared_word_count(a: Column, b: Column) -> Int {
  words = words_of(b.name)
  words_of(a.name).count(word => words.has(word))
}

const stock_answers: List<Text> = [
  "yes", "no", "y", "n", "true", "false", "n/a", "na", "none", "null", "-",
]

// A whole number as long as a postal code seldom turns up twice by chance.
fn is_distinctive(code: Str) -> Bool {
  number = read_number(code) else return not stock_answers.has(code)
  number.places == 0 and number.value >= 1000.0
}
