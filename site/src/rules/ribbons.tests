test "ribbons are as thick as the rows that they carry" {
  tally = join.forecast([1, 2, 7, none], [1, 2, 2, 2], false)
  made = ribbons_for(
    tally,
    Edge { x: 0.0, top: 0.0, height: 40.0 },
    Edge { x: 100.0, top: 5.0, height: 40.0 },
    7.0,
  )
  expect made.map(it => (it.fate.name, it.from.top, it.from.height, it.to.top, it.to.height)) == [
    ("lost", 20.0, 20.0, 27.0, 20.0), ("kept", 0.0, 10.0, 5.0, 10.0),
    ("repeated", 10.0, 10.0, 15.0, 30.0),
  ]
}

test "a hop from no rows has no ribbons" {
  edge = Edge { x: 0.0, top: 0.0, height: 40.0 }
  expect ribbons_for(join.forecast([], [1], false), edge, edge, 7.0).is_empty()
}
