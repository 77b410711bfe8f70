import ./invented { hours, point }

test "a square admits one boat, and another 8 hours later" {
  var explored = Explored()
  expect explored.enter(hours(0.0), point(0.1, 0.1))
  expect explored.enter(hours(0.0), point(each(-0.1, 1.1), 0.1))
  expect not explored.enter(hours(7.9), point(0.9, 0.9))
  expect explored.enter(hours(8.0), point(0.9, 0.9))
}

test "a square admits a boat whose fuel gauge reads differently" {
  var explored = Explored()
  expect explored.enter(hours(0.0), point(0.1, 0.1), 0)
    and explored.enter(hours(1.0), point(0.1, 0.1), 2)
  expect not explored.enter(hours(2.0), point(0.1, 0.1), each(0, 2))
}

test "narrows have smaller squares, and each admits a boat on either tack" {
  var explored = Explored()
  expect explored.enter(hours(0.0), point(0.01, 0.01))
  expect explored.enter_narrows(:narrow, hours(0.0), point(0.01, 0.01), 0, :port)
  expect not explored.enter_narrows(:narrow, hours(1.0), point(0.09, 0.09), 0, :port)
  expect explored.enter_narrows(:narrow, hours(1.0), point(0.09, 0.09), 0, :starboard)
  expect explored.enter_narrows(:narrow, hours(1.0), point(0.11, 0.09), 0, :port)
}
