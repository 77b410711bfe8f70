import ./invented { hours, point }

test "a square admits one boat, and another 8 hours later" {
  var explored = Explored()
  expect explored.enter(hours(0.0), point(0.1, 0.1), :full)
  expect explored.enter(hours(0.0), point(each(-0.1, 1.1), 0.1), :full)
  expect not explored.enter(hours(7.9), point(0.9, 0.9), :full)
  expect explored.enter(hours(8.0), point(0.9, 0.9), :full)
}

test "a square admits a boat whose fuel gauge reads differently" {
  var explored = Explored()
  expect explored.enter(hours(0.0), point(0.1, 0.1), :under_half)
    and explored.enter(hours(1.0), point(0.1, 0.1), :full)
  expect not explored.enter(hours(2.0), point(0.1, 0.1), each(Gauge.under_half, :full))
}

test "narrows have smaller squares, and each admits a boat on either tack" {
  var explored = Explored()
  expect explored.enter(hours(0.0), point(0.01, 0.01), :full)
  expect explored.enter_narrows(:narrow, hours(0.0), point(0.01, 0.01), :full, :port)
  expect not explored.enter_narrows(:narrow, hours(1.0), point(0.09, 0.09), :full, :port)
  expect explored.enter_narrows(:narrow, hours(1.0), point(0.09, 0.09), :full, :starboard)
  expect explored.enter_narrows(:narrow, hours(1.0), point(0.11, 0.09), :full, :port)
}
