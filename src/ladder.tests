// Each boat is its fuel and its score.
fn winners_of(boats: [(F64, F64)], count: Int) -> List<Int> {
  var ladder = Ladder()
  for entrant, (fuel, score) in boats { ladder.enter(Rung { entrant, score, fuel }) }
  ladder.winners(count)
}

test "a boat is dropped if another is as far on with as much fuel" {
  expect winners_of([(9.0, 1.0), (9.0, 2.0), (8.0, 2.0), (7.0, 3.0), (7.0, 3.0), (0.0, 1.0)], 5)
    == [1, 3]
  expect winners_of([], 5) == []
}

test "where fuel has gained the same all along, the boats that are kept are evenly spread" {
  boats = List.filled_by(41, i => (40.0 - F64(i), F64(i) / 4.0))
  expect winners_of(boats, 5) == [0, 10, 20, 30, 40]
}

test "a boat that has just begun to motor through a calm is kept, among many that motored earlier" {
  boats = List.filled_by(41, i => (40.0 - F64(i), if i == 0 { 0.0 } else { 0.5 + F64(i) / 2.0 }))
  expect winners_of(boats, 3) == [0, 1, 40]
}

test "a boat that has motored only where it gained most is kept" {
  boats = List.filled_by(41, i => (40.0 - F64(i), F64(min(i, 7)) / 2.0 + F64(i) / 4.0))
  expect winners_of(boats, 3) == [0, 7, 40]
}
