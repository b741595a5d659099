import ../portal
import ./samples { sample }

test "columns are linked by their values, whatever they're called" {
  links = links_between(
    sample("a", "n,place / 1,Oak / 2,Elm / 3,Ash"),
    sample("b", "site / ELM / Oak / Oak"),
  )
  expect links == [Link { from_column: 1, to_column: 0, shared: 2, is_likely: true }]
}

test "a shared name or shared blanks aren't an overlap" {
  expect links_between(sample("a", "id,x / A,1 / ,2"), sample("b", "id,y / B,3 / ,4")).is_empty()
}

test "small numbers and stock answers are taken for coincidences, and come last" {
  links = links_between(
    sample("a", "rooms,open,ward / 1,yes,08 / 2,no,09 / 3,no,09"),
    sample("b", "pets,paid,ward_id / 1,no,8 / 2,yes,9 / 3,no,9"),
  )
  expect links.map(link => (link.from_column, link.is_likely))
    == [(2, true), (0, false), (1, false)]
}

// Whether two columns of 1, 2 and 3 are a likely link, from the first and from the second.
fn likely_each_way(first: Str, second: Str) -> List<Bool> {
  (a, b) = (sample("a", "{first} / 1 / 2 / 3"), sample("b", "{second} / 1 / 2 / 3"))
  (links_between(a, b) + links_between(b, a)).map(link => link.is_likely)
}

test likely_each_way {
  "id", "school_id"                     => [true, true]
  "schoolID", "School No."              => [true, true]
  "stop_id", "nearest_stop"             => [true, true]
  "area", "area_code"                   => [true, true]
  "Total", "TOTAL"                      => [true, true]
  "id", "id"                            => [true, true]
  "Number of pupils", "Number of stops" => [false, false]
  "pupil_count", "trip_count"           => [false, false]
  "school_id", "stop_id"                => [false, false]
  "id", "code"                          => [false, false]
  "id", "school"                        => [false, false]
  "_", "school"                         => [false, false]
}

test "distinctive codes are a likely link, although the names don't agree" {
  links = links_between(
    sample("a", "Home ward / North / South"),
    sample("b", "Ward name / North / South"),
  )
  expect links.map(link => link.is_likely) == [true]
}

// Whether two columns with these cells are a likely link, which is the same from either one.
fn is_likely_link(names: (Str, Str), first: Str, second: Str) -> Bool {
  (a, b) = (sample("a", "{names.0} / {first}"), sample("b", "{names.1} / {second}"))
  verdict = links_between(a, b)[0].is_likely
  expect links_between(b, a)[0].is_likely == verdict
  verdict
}

test "a likely link shares a third of the codes of the column with fewer" {
  same = ("site", "site")
  expect is_likely_link(same, "A / B / C", "A / V / W / X / Y / Z")
  expect is_likely_link(same, "A / B / C / C / C", "A / V / W / X / Y / Z")
  expect not is_likely_link(same, "A / B / C / D", "A / V / W / X / Y / Z")
}

fn is_likely_by_codes(cells: Str) -> Bool { is_likely_link(("home", "work"), cells, cells) }

// Without names that agree, it takes two codes, and more than half have to be distinctive.
test is_likely_by_codes {
  "Oak"                => false
  "Oak / Elm"          => true
  "Oak / 1"            => false
  "Oak / Elm / 1"      => true
  "Oak / Elm / 1 / no" => false
  "998 / 999"          => false
  "1000 / 1001"        => true
  "0998 / 0999"        => false
  "1000.5 / 1001.5"    => false
  "1-2 / 1-3"          => true
  "08:30 / 08:45"      => true
  "A1 / A2"            => true
  "#1000 / #1001"      => true
  "£1 / £2"            => false
  "€1 / €2"            => false
  "12.50 / 13.75"      => false
}

test "codes that differ by punctuation are shared, and counted once" {
  links = links_between(
    sample("a", "plot / 12-345-678 / 12 345 678 / 12-345-679"),
    sample("b", "parcel / 12345678 / 12345679"),
  )
  expect links == [Link { from_column: 0, to_column: 0, shared: 2, is_likely: true }]
}

test "a small number or a stock answer isn't made distinctive by what it matches" {
  (first, second) = each(
    ("12.50 / 13.75", "1250 / 1375"),
    ("12.50 / 13.75", "12-50 / 13-75"),
    ("12 / 13", "1-2 / 1-3"),
    ("NA / no", "N.A. / N/O"),
  )
  expect not is_likely_link(("home", "work"), first, second)
  expect is_likely_link(("home", "home"), first, second)
}

test "a code is distinctive if any of its cells is, whichever comes first" {
  expect is_likely_by_codes(each("12.50 / 1250 / 1375", "1250 / 12.50 / 1375"))
}

test "codes that are nothing but punctuation aren't shared unless they're alike" {
  expect links_between(sample("a", "id / -- / # / NA"), sample("b", "id / .. / - / N/A")).is_empty()
}

test "a shared word breaks a tie between coincidences" {
  links = links_between(sample("a", "floors,school_id / 1,1 / 2,2"), sample("b", "stop_id / 1 / 2"))
  expect links.map(link => (link.from_column, link.is_likely)) == [(1, false), (0, false)]
}

test "the portal's likely links are just the ones that were meant" {
  all = portal.datasets()
  var found = List<Text>()
  for at, a in all {
    for b in all[at + 1..] {
      for link in links_between(a.value, b.value) {
        if not link.is_likely { continue }
        found.push(
          "{a.id}.{a.columns[link.from_column].name} {b.id}.{b.columns[link.to_column].name}"
        )
      }
    }
  }

  expect found == [
    "school_results.school_code school_directory.school_id",
    "school_directory.school_name kitchen_inspections.premises",
    "school_directory.area_code bus_stops.area",
    "school_directory.area_code neighborhoods.area_code",
    "school_directory.area_code street_trees.area_code",
    "bus_stops.stop_id bus_service.stop",
    "bus_stops.area neighborhoods.area_code",
    "bus_stops.area street_trees.area_code",
    "bus_stops.stop_id air_sensors.nearest_stop",
    "bus_service.route bus_routes.route",
    "bus_service.stop air_sensors.nearest_stop",
    "neighborhoods.ward wards.ward_code",
    "neighborhoods.neighborhood libraries.neighborhood",
    "neighborhoods.area_code street_trees.area_code",
  ]
}

type Small = Int where 0 <= it <= 998

const signs: List<Text> = ["", "-", "+", "−", "$", "-£", "$-", "¥", "€ ", "(", "<", "~", "#"]
const fractions: List<Text> = ["", ".5", ",5", ".25", ",25", ".125", ",0625"]
const units: List<Text> = ["", "%", " %", "\u{a0}%", " €", ")", "°", "+", "*"]

test "small numbers aren't distinctive, however they're written" (
  number: Small,
  style: (u8, u8, u8),
) {
  sign = signs[Int(style.0) % signs.size]
  rest = fractions[Int(style.1) % fractions.size] + units[Int(style.2) % units.size]
  expect not is_likely_by_codes("\"{sign}{number}{rest}\" / \"{sign}{number + 1}{rest}\"")
}

type Code = oak | elm | ash | yew | one | two | null
type Rows = List<(Code, Code, Code)> where 1 <= it.size <= 6

fn column_of(rows: Rows, at: Int) -> List<Code> { rows.map(((a, b, c)) => [a, b, c][at]) }

fn drawn(name: Str, rows: Rows) -> Dataset {
  cells = rows.map(((a, b, c)) => [a, b, c].map(code => if code is :one | :two {
    "{Int(code)}"
  } else {
    Text(code.name)
  }))

  Dataset(name, name, "", List.filled_by(3, at => "{name}{at}"), cells)
}

test "links agree with comparing each two columns by themselves" (a: Rows, b: Rows) {
  var expected = Set<Link>()
  for from_column in 0..3 {
    for to_column in 0..3 {
      (first, second) = (column_of(a, from_column), column_of(b, to_column))
      shared = Code.all.filter(code => code != :null and first.has(code) and second.has(code))
      is_likely =
        shared.size >= 2 and shared.count(code => code is not :one | :two) * 2 > shared.size
      if not shared.is_empty() {
        _ = expected.add(Link { from_column, to_column, shared: shared.size, is_likely })
      }
    }
  }

  expect Set.of(links_between(drawn("a", a), drawn("b", b))) == expected
}

// Nearly 1 MB, in 60 columns of counts that all overlap.
fn census(name: Str) -> Dataset {
  Dataset(
    name,
    name,
    "",
    List.filled_by(60, column => "{name}{column}"),
    List.filled_by(
      3_300,
      row => List.filled_by(60, column => "{(row * 7919 + column * 131) % 4001}"),
    ),
  )
}

// The page finds the links between each two tables whenever it opens, which is ten times for five.
test "the widest tables are linked in good time" {
  set_time_limit(30s)
  (a, b) = (census("a"), census("b"))
  for _ in 0..10 { expect links_between(a, b).size == 60 * 60 }
}
