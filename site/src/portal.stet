// The open data portal of Alder Bay, a town that doesn't exist. Its tables have the faults that
// real ones do: blank codes, a school that has closed, names in capitals, and zeros lost in a
// spreadsheet.
import ./rules/dataset { Shared }
import ./rules/reading { read_dataset }

const school_results: [u8] = embed "portal/school_results.csv"
const school_directory: [u8] = embed "portal/school_directory.csv"
const kitchen_inspections: [u8] = embed "portal/kitchen_inspections.csv"
const bus_stops: [u8] = embed "portal/bus_stops.csv"
const bus_service: [u8] = embed "portal/bus_service.csv"
const bus_routes: [u8] = embed "portal/bus_routes.csv"
const neighborhoods: [u8] = embed "portal/neighborhoods.csv"
const wards: [u8] = embed "portal/wards.csv"
const libraries: [u8] = embed "portal/libraries.csv"
const street_trees: [u8] = embed "portal/street_trees.csv"
const air_sensors: [u8] = embed "portal/air_sensors.csv"
const dog_names: [u8] = embed "portal/dog_names.csv"

pub fn datasets() -> List<Shared> {
  [
    load("school_results", school_results, "School results", "Exam results for 2026, by school."),
    load("school_directory", school_directory, "School directory", "Every open school."),
    load("kitchen_inspections", kitchen_inspections, "Kitchen inspections", "School kitchens."),
    load("bus_stops", bus_stops, "Bus stops", "Every stop, exported from a spreadsheet."),
    load("bus_service", bus_service, "Bus service", "How often each route calls at each stop."),
    load("bus_routes", bus_routes, "Bus routes", "Riders and punctuality on each route."),
    load("neighborhoods", neighborhoods, "Neighborhoods", "Figures from the last census."),
    load("wards", wards, "Ward budgets", "Who represents each ward, and what it may spend."),
    load("libraries", libraries, "Libraries", "Visits to each branch, typed in by hand."),
    load("street_trees", street_trees, "Street trees", "The tree survey, added up by area."),
    load("air_sensors", air_sensors, "Air sensors", "Nitrogen dioxide at the roadside."),
    load("dog_names", dog_names, "Dog names", "The most popular names on dog licenses."),
  ]
}

fn load(id: Str, file: [u8], name: Str, about: Str) -> Shared {
  read_dataset(id, name, about, file.utf8_lossy()) catch _ {
    panic("the portal's files are all tables")
  }
}
