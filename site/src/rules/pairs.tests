const schools: List<Int?> = [10, none, 20, 30]
const stops: List<Int?> = [20, 10, none, 20]

fn positions(pairs: [Pair]) -> List<(Int, Int?)> { pairs.map(pair => (pair.left, pair.right)) }

test "pairs come in the order of their rows, and two blanks aren't one" {
  expect positions(pair_up(schools, stops, false)) == [(0, 1), (2, 0), (2, 3)]
}

test "a row that's kept without a match stays in its place" {
  expect positions(pair_up(schools, stops, true)) == [(0, 1), (1, none), (2, 0), (2, 3), (3, none)]
}
