fn showing(departure: Int, arrival: Int, peak_wind: F64, engine_seconds: Int = 0) -> Showing? {
  Showing { departure, arrival, peak_wind, engine_seconds }
}

test "leaving first, being quickest and staying calm can each be a different departure" {
  showings = [none, showing(0, 70, 24.0), showing(12, 72, 20.0), showing(24, 90, 15.0)]
  expect advise(showings) == Advice { soonest: 1, quickest: 2, calmest: 3, thriftiest: 1 }
}

test "nobody is told to wait for nothing, whatever order the departures are in" {
  showings = [showing(12, 72, 20.0), showing(0, 60, 20.0), showing(6, 66, 20.0)]
  expect advise(showings) == Advice { soonest: 1, quickest: 1, calmest: 1, thriftiest: 1 }
}

test "of the arrivals that motor least, the one that leaves first is named" {
  showings = [showing(12, 72, 9.0, 5), none, showing(0, 60, 9.0, 6), showing(6, 80, 9.0, 5)]
  expect advise(showings)?.thriftiest == 3
}

test "there's no advice if nothing arrives" {
  expect advise([]) is none and advise([none, none]) is none
}
