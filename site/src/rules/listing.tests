import ./samples { sample }

fn cafes() -> Trail {
  Trail(sample("cafes", "name,seats / Café 10,9 / Café 2, / Bar 1,80 / Inn,$10"))
}

test "a row has to have every word, in any of its cells" {
  expect search(cafes(), []) == [0, 1, 2, 3]
  expect search(cafes(), ["cafe"]) == [0, 1]
  expect search(cafes(), ["cafe", "9"]) == [0]
}

test "numbers sort by value and text as people expect, with blanks last" {
  expect sorted(cafes(), [0, 1, 2, 3], Place { stop: 0, column: 0 }, false) == [2, 1, 0, 3]
  expect sorted(cafes(), [0, 1, 2, 3], Place { stop: 0, column: 1 }, false) == [0, 3, 2, 1]
  expect sorted(cafes(), [0, 1, 2, 3], Place { stop: 0, column: 1 }, true) == [2, 3, 0, 1]
}
