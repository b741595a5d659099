import ../portal
import ./dataset { Shared }
import ./samples { sample }

test "the shortest routes come first" {
  found = routes_between(Atlas(portal.datasets()), "school_results", "bus_service")
  expect found.map(route => route.steps.map(step => step.to).join(" ")) == [
    "school_directory bus_stops bus_service",
    "school_directory bus_stops air_sensors bus_service",
    "school_directory neighborhoods bus_stops bus_service",
  ]
}

test "a coincidence isn't a route" {
  expect routes_between(Atlas(portal.datasets()), "dog_names", "neighborhoods").is_empty()
}

test "the search ends among many tables that all link" {
  tables = List.filled_by(25, n => sample("t{n}", "site / Oak / Elm"))
  expect routes_between(Atlas(tables + [sample("island", "x / y")]), "t0", "island").is_empty()
}

const table_count = 7

// The lengths of all the chains from the end of `chain` to the last table.
fn chain_lengths(edges: Set<(Int, Int)>, chain: [Int]) -> List<Int> {
  end = chain[chain.size - 1]
  if end == table_count - 1 { return [chain.size - 1] }
  var lengths = List<Int>()
  for next in 0..table_count {
    if edges.has((min(end, next), max(end, next))) and not chain.has(next) {
      lengths.append(chain_lengths(edges, chain + [next]))
    }
  }

  lengths
}

// Two tables are linked by a column that only they have.
fn linked_table(edges: Set<(Int, Int)>, at: Int) -> Shared {
  var names: List<Text> = ["t{at}"]
  for (a, b) in edges {
    if at == a or at == b { names.push("e{a}{b}") }
  }

  sample("{at}", "{names.join(",")} / {names.join(",")}")
}

test "the first route is the shortest of all the chains, if there are any" (picks: List<(u8, u8)>) {
  ends = picks.map(((a, b)) => (Int(a) % table_count, Int(b) % table_count))
  edges = Set.of(ends.map(((a, b)) => (min(a, b), max(a, b))))
  made = Atlas(List.filled_by(table_count, at => linked_table(edges, at)))
  found = routes_between(made, "0", "{table_count - 1}")
  lengths = found.map(route => route.steps.size)
  expect lengths.first() == chain_lengths(edges, [0]).min() and lengths == lengths.sorted()
  expect Set.of(found).size == found.size and found.all(route => route.walk(made) is not none)
}
