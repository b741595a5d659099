import ../portal
import ./samples { sample }

test "the shortest routes come first" {
  found = routes_between(Atlas(portal.datasets()), "school_results", "bus_service")
  expect found.map(route => route.steps.map(step => step.to).join(" ")) == [
    "school_directory bus_stops bus_service",
    "school_directory bus_stops air_sensors bus_service",
    "school_directory neighborhoods bus_stops bus_service",
  ]
}

test "a coincidence isn't a route" {
  expect routes_between(Atlas(portal.datasets()), "dog_names", "neighborhoods").is_empty()
}

test "the search ends among many tables that all link" {
  tables = List.filled_by(25, n => sample("t{n}", "site / Oak / Elm"))
  expect routes_between(Atlas(tables + [sample("island", "x / y")]), "t0", "island").is_empty()
}
