fn showing(departure: Int, arrival: Int, peak_wind: F64) -> Showing? {
  Showing { departure, arrival, peak_wind }
}

test "leaving first, being quickest and staying calm can each be a different departure" {
  showings = [none, showing(0, 70, 24.0), showing(12, 72, 20.0), showing(24, 90, 15.0)]
  expect advise(showings) == Advice { soonest: 1, quickest: 2, calmest: 3 }
}

test "nobody is told to wait for nothing, whatever order the departures are in" {
  showings = [showing(12, 72, 20.0), showing(0, 60, 20.0), showing(6, 66, 20.0)]
  expect advise(showings) == Advice { soonest: 1, quickest: 1, calmest: 1 }
}

test "there's no advice if nothing arrives" {
  expect advise([]) is none and advise([none, none]) is none
}
