import ./dataset { Dataset, Shared }

type Place = a | b | c | z

// One end of a link. Each table has two rows, and the link's code is on just one of them.
data End { is_on_top: Bool, is_padded: Bool, is_upper: Bool, is_dashed: Bool }

// Two tables are linked by a column that only they have.
const edges: List<(Place, Place)> = [(:a, :z), (:a, :b), (:b, :z), (:a, :c), (:c, :z), (:b, :c)]
type Ends = [(End, End)?; 6]

fn end_at(ends: Ends, here: Place, there: Place) -> End? {
  if edges.find((here, there)) is some(at) { return (try ends[at]).0 }
  (try ends[try edges.find((there, here))]).1
}

fn linked_table(ends: Ends, here: Place) -> Shared {
  var header: List<Text> = [here.name], top: List<Text> = [""], bottom: List<Text> = [""]
  for there in Place.all {
    end = end_at(ends, here, there) else continue
    name = "e{min(Int(here), Int(there))}{max(Int(here), Int(there))}"
    code = "{if end.is_padded { "07" } else { "7" }}{if end.is_upper { "X" } else { "x" }}"
      + if end.is_dashed { "-{name}" } else { name }
    header.push(name)
    top.push(if end.is_on_top { code } else { "" })
    bottom.push(if end.is_on_top { "" } else { code })
  }

  Frozen.of(Dataset(here.name, here.name, "", header, [top, bottom]))
}

// The model reads the ends of a route's links, so it needs none of the code that matches cells.
fn model_prospect(ends: Ends, route: Plan) -> Prospect {
  var here = Place.a, arrival: End? = none, needs_zeros = false, needs_capitals = false
  var needs_punctuation = false
  for step in route.steps {
    there = Place.from_name(step.to) else panic("each table is a place")
    (some(near), some(far)) =
      (end_at(ends, here, there), end_at(ends, there, here)) else panic("a route follows links")
    if arrival is some(end) and end.is_on_top != near.is_on_top { return :hopeless }
    if near.is_padded != far.is_padded { needs_zeros = true }
    if near.is_upper != far.is_upper { needs_capitals = true }
    if near.is_dashed != far.is_dashed { needs_punctuation = true }
    here = there
    arrival = far
  }

  if not needs_zeros and not needs_capitals and not needs_punctuation { return :exact }
  :only_if(Leniency {
    ignores_zeros: needs_zeros,
    ignores_case: needs_capitals,
    ignores_punctuation: needs_punctuation,
  })
}

table model_words(ignores_zeros: Bool, ignores_case: Bool, ignores_punctuation: Bool) -> Str {
  false | false | false => "nothing"
  true  | false | false => "leading zeros"
  false | true  | false => "capitals"
  false | false | true  => "punctuation"
  true  | true  | false => "leading zeros and capitals"
  true  | false | true  => "leading zeros and punctuation"
  false | true  | true  => "capitals and punctuation"
  true  | true  | true  => "leading zeros, capitals and punctuation"
}

test "the routes that were found are listed in three groups, and the first decides" (ends: Ends) {
  made = Atlas(Place.all.map(place => linked_table(ends, place)))
  found = routes_between(made, "a", "z").map(route => (route, model_prospect(ends, route)))
  expected = found.filter(it => it.1 == :exact)
    + found.filter(it => it.1 is :only_if(_))
    + found.filter(it => it.1 == :hopeless)
  verdict = verdict_on(made, "a", "z")
  expect verdict.routes.map(judged => (judged.route, judged.prospect)) == expected
  expect verdict.headline.starts_with(match expected.first()?.1 {
    none => "Not with these tables."
    some(:exact) => "Yes"
    some(:only_if(needs)) => {
      words = model_words(needs.ignores_zeros, needs.ignores_case, needs.ignores_punctuation)
      "Only if you ignore {words}."
    }
    some(:hopeless) => "Not by these routes."
  })

  expect verdict.headline.contains("share no code")
    == (expected.first()?.1 == :exact and ends[0] is none)
}
