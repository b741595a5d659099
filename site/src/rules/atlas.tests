import ./samples { sample }

test "a link can be followed either way, and a table isn't its own neighbor" {
  made = Atlas([
    sample("a", "n,site / 1,Oak / 2,Elm"),
    sample("b", "site / Oak / Elm"),
    sample("c", "x / 1"),
  ])
  expect made.neighbors("a").map(next => next.target.id) == ["b", "c"]
  expect made.likely_neighbors("a").map(next => (next.link.from_column, next.link.to_column))
    == [(1, 0)]
  expect made.neighbors("b").map(next => (next.link.from_column, next.link.to_column)) == [(0, 1)]
}

test "a table whose id is taken is left out, so it isn't given another's links" {
  made = Atlas([
    sample("a", "site / Oak"),
    sample("b", "site / Oak"),
    sample("b", "n,site / 1,Oak"),
  ])
  expect made.tables.map(listed => listed.columns.size) == [1, 1]
  expect made.between("a", "b").map(link => link.to_column) == [0]
}

// There are few enough words that two names often share some.
type Subject = school | route | rate
type Marker = id | code | key | ref | no | number

data Heading { subjects: List<Subject>, markers: List<Marker>, is_loud: Bool }
  where subjects.size <= 3 and markers.size <= 2

// The brackets keep a name that has no words from being blank.
fn Heading.written(self) -> Text {
  words = @subjects.map(word => Text(word.name)) + @markers.map(word => Text(word.name))
  if @is_loud { "({words.join("_").upper_ascii()})" } else { "({words.reversed().join(" ")})" }
}

fn Heading.agrees_with(self, other: Heading) -> Bool {
  common = Subject.all.count(word => @subjects.has(word) and other.subjects.has(word))
  fewest = min(Set.of(@subjects).size, Set.of(other.subjects).size)
  common == fewest and (common > 0 or @markers.any(word => other.markers.has(word)))
}

test "small numbers are a likely link just when the names agree, from either table" (
  first: Heading,
  second: Heading,
) {
  cells = each("1 / 2 / 999", "81% / 74%", "0.5 / -3 / $12", "007")
  made =
    Atlas([sample("a", "{first.written()} / {cells}"), sample("b", "{second.written()} / {cells}")])
  for (from, to) in [("a", "b"), ("b", "a")] {
    expect made.between(from, to).map(link => link.is_likely) == [first.agrees_with(second)]
  }
}

// The page has to make up a name for a column that has none, or that has another's.
type Given = nothing | id | total | column

fn numbered(id: Str, names: (Given, Given, Given)) -> Shared {
  header = [names.0, names.1, names.2].map(name => if name == :nothing { "" } else { name.name })
  sample(id, "{header.join(",")},{id} / 1,1,1,{id} / 2,2,2,{id}")
}

test "only the names that she gave can agree" (a: (Given, Given, Given), b: (Given, Given, Given)) {
  links = Atlas([numbered("a", a), numbered("b", b)]).between("a", "b")
  expect links.size == 9
  for link in links {
    (first, second) = ([a.0, a.1, a.2][link.from_column], [b.0, b.1, b.2][link.to_column])
    expect link.is_likely == (first == second and first != :nothing)
  }
}
