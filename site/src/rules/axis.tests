expect axis_for([47.0, 89.0]) == Axis { low: 40.0, step: 10.0, steps: 5, places: 0 }
expect axis_for([3.0]) == Axis { low: 2.0, step: 0.5, steps: 4, places: 1 }

test "every value is on its axis" (first: i32, others: List<i32>) {
  values = (others + [first]).map(n => F64(n) / 100.0)
  made = axis_for(values)
  expect values.all(value => -0.01 <= made.percent(value) <= 100.01)
}
