import ./invented { hours, point }

test "a square admits one boat, and another 8 hours later" {
  var explored = Explored()
  expect explored.enter(hours(0.0), point(0.1, 0.1))
  expect explored.enter(hours(0.0), point(each(-0.1, 1.1), 0.1))
  expect not explored.enter(hours(7.9), point(0.9, 0.9))
  expect explored.enter(hours(8.0), point(0.9, 0.9))
}

test "a square admits a boat whose fuel gauge reads differently" {
  var explored = Explored()
  expect explored.enter(hours(0.0), point(0.1, 0.1), 0)
    and explored.enter(hours(1.0), point(0.1, 0.1), 2)
  expect not explored.enter(hours(2.0), point(0.1, 0.1), each(0, 2))
}
