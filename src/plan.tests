fn values(from: Value, to: Value, step: Value) -> List<Value>? {
  (first, last) = (try Change.of(:cool_time, from), try Change.of(:cool_time, to))
  plan = try Plan.of(first, last, step, default_settle, default_shots)
  plan.changes.map(change => change.value)
}

test "the values go up or down, and never pass the end" {
  expect values(0, 10, 5) == [0, 5, 10]
  expect values(20, 0, 5) == [20, 15, 10, 5, 0]
  expect values(35, 60, 15) == [35, 50]
  expect values(1, 0, 0.3) == [1, 0.7, 0.4, 0.1]
  expect values(60, 0, 60) == [60, 0]
}

test "there are 2 to 25 values" {
  expect values(5, 5, 1) is none
  expect values(5, 5.9, 1) is none
  expect values(5, 6, 1)?.size == 2
  expect values(0, 24.9, 1)?.size == 25
  expect values(0, 25, 1) is none
  expect values(25, 0, 1) is none
}

test "a step is above 0 whichever way the values go, and a huge one doesn't overflow" {
  step = each(Value(0), Value(-5), Value.units(Int.min_value()), Value.units(Int.max_value()))
  expect values(0, 10, step) is none
  expect values(10, 0, step) is none
}
