fn showing(departure: Int, arrival: Int, peak_wind: u16) -> Showing? {
  Showing { departure, arrival, peak_wind }
}

test "leaving first, being quickest and staying calm can each be a different departure" {
  showings = [none, showing(0, 70, 2400), showing(12, 72, 2000), showing(24, 90, 1500)]
  expect advise(showings) == Advice { soonest: 1, quickest: 2, calmest: 3 }
}

test "nobody is told to wait for nothing, whatever order the departures are in" {
  showings = [showing(12, 72, 2000), showing(0, 60, 2000), showing(6, 66, 2000)]
  expect advise(showings) == Advice { soonest: 1, quickest: 1, calmest: 1 }
}

test "there's no advice if nothing arrives" {
  expect advise([]) is none and advise([none, none]) is none
}
