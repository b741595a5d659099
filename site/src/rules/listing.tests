import ./samples { by_columns, homes_in, sample }

fn cafes() -> Trail {
  Trail(sample("cafes", "name,seats / Café 10,9 / Café 2, / Bar 1,80 / Inn,$10"))
}

test "a row has to have every word, in any of its cells" {
  expect search(cafes(), []) == [0, 1, 2, 3]
  expect search(cafes(), ["cafe"]) == [0, 1]
  expect search(cafes(), ["cafe", "9"]) == [0]
}

test "numbers sort by value and text as people expect, with blanks last" {
  expect sorted(cafes(), [0, 1, 2, 3], Place { stop: 0, column: 0 }, false) == [2, 1, 0, 3]
  expect sorted(cafes(), [0, 1, 2, 3], Place { stop: 0, column: 1 }, false) == [0, 3, 2, 1]
  expect sorted(cafes(), [0, 1, 2, 3], Place { stop: 0, column: 1 }, true) == [2, 3, 0, 1]
}

test "no sort or search reads a long cell for each of its rows" {
  homes = homes_in("b", "a")
  all = search(homes, [])
  for place in places.all_places(homes) {
    expect sorted(homes, all, place, false).first() == Int(place == Place { stop: 1, column: 0 })
    expect sorted(homes, all, place, true).size == 10_000
  }

  expect search(homes, ["2.345678", "w1"]).size == 5000
  expect search(homes, ["1.234568"]).is_empty()
}

// Several of these sort alike, and so keep the order of their rows.
const names: List<Text> = ["", " ", "a", "A", "á", "a 2", "a 10", "a 02", "b", "N/A"]

test "repeated cells sort as they would one by one" (homes: List<u8>, wards: List<(u8, u8)>) {
  start = sample("a", "ward / W0" + homes.map(ward => " / W{ward % 5}").join(""))
  rows = wards.map(((ward, name)) => " / W{ward % 5},{names[Int(name) % names.size]}")
  step = trail.Step { ..by_columns(1, "b"), keeps_unmatched: true }
  joined = Trail(start).hop(step, sample("b", "ward,name / W1,a{rows.join("")}")) else return
  cells = joined.rows.map(row => Text(joined.cell(row, 1, 1)))
  all = search(joined, [])
  blanks = all.filter(at => cells[at].is_blank())
  var filled = all.filter(at => not cells[at].is_blank())
  text_order.sort_by(edit filled, at => cells[at])
  expect sorted(joined, all, Place { stop: 1, column: 1 }, false) == filled + blanks
  expect sorted(joined, all, Place { stop: 1, column: 1 }, true) == filled.reversed() + blanks
}
