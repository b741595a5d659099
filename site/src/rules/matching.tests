const schools: List<Int?> = [10, none, 20, 30]
const stops: List<Int?> = [20, 10, none, 20]

fn positions(joined: [JoinedRow]) -> List<(Int, Int?)> { joined.map(row => (row.left, row.right)) }

test "joined rows come in the order of their sides, and two blanks don't make one" {
  expect positions(join_rows(schools, stops, false)) == [(0, 1), (2, 0), (2, 3)]
}

test "a row that's kept without a match stays in its place" {
  expect positions(join_rows(schools, stops, true))
    == [(0, 1), (1, none), (2, 0), (2, 3), (3, none)]
}
