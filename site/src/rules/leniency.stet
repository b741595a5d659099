// The differences between two codes that a hop can ignore: their boxes, their words, and the order
// in which the page tries them. What each one does to a cell is in `code_of`, in codes.stet.
import json { Json }

// A set of ticked boxes. Saved trails have these fields.
pub data Leniency {
  ignores_zeros: Bool = false,
  ignores_case: Bool = false,
  ignores_punctuation: Bool = false,
}

pub Leniency is Json

pub table Difference | words: Str {
  zeros              | "leading zeros"
  capitals           | "capitals"
  punctuation        | "punctuation"
}

pub fn Leniency.ignores(self, difference: Difference) -> Bool {
  match difference {
    :zeros => @ignores_zeros
    :capitals => @ignores_case
    :punctuation => @ignores_punctuation
  }
}

pub fn Leniency.with_box(self, difference: Difference, is_ticked: Bool) -> Leniency {
  match difference {
    :zeros => Leniency { ..self, ignores_zeros: is_ticked }
    :capitals => Leniency { ..self, ignores_case: is_ticked }
    :punctuation => Leniency { ..self, ignores_punctuation: is_ticked }
  }
}

// Ignores whatever either of the two does.
pub fn Leniency.plus(self, other: Leniency) -> Leniency {
  var both = copy self
  for difference in Difference.all {
    if other.ignores(difference) { both = both.with_box(difference, true) }
  }

  both
}

// Such as "leading zeros, capitals and punctuation".
pub fn Leniency.words(self) -> Text {
  var listed = Difference.all.filter(it => @ignores(it)).map(it => it.words)
  last = listed.pop() else return "nothing"
  if listed.is_empty() { last } else { "{listed.join(", ")} and {last}" }
}

pub const strictest = Leniency {}
pub const just_zeros = Leniency { ignores_zeros: true }
pub const just_capitals = Leniency { ignores_case: true }
pub const just_punctuation = Leniency { ignores_punctuation: true }
pub const zeros_and_case = Leniency { ignores_zeros: true, ignores_case: true }
pub const loosest = Leniency { ..zeros_and_case, ignores_punctuation: true }

// Three parts of the page look for the first thing that's enough to ignore, each in its own order.

// A failed code is blamed on one box if it can be. One that needs more than these is a "spelling".
pub const blame_order: List<Leniency> = [
  just_zeros,
  just_capitals,
  just_punctuation,
  zeros_and_case,
]

// "Match them" leaves punctuation for last, and never offers it together with another box.
pub const rescue_order: List<Leniency> = [
  just_zeros,
  just_capitals,
  zeros_and_case,
  just_punctuation,
]

// "Find a way" names the fewest boxes. If none of these is enough, it names them all.
pub const route_order: List<Leniency> = [
  just_zeros,
  just_capitals,
  just_punctuation,
  zeros_and_case,
  just_zeros.plus(just_punctuation),
  just_capitals.plus(just_punctuation),
]
