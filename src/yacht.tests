import ./invented { sloop }

fn speed(angle: F64, wind: F64) -> F64 { Yacht.new(sloop()).speed(angle, wind).round_to(6) }

test "speed comes from the table" {
  // In the table, and between its entries.
  expect speed(90.0, 12.0) == 7.0
  expect speed(180.0, 20.0) == 7.2
  expect speed(75.0, 12.0) == 6.6
  expect speed(75.0, 16.0) == 7.0

  // Too close to the wind.
  expect speed(40.0, 12.0) == 2.5
  expect speed(35.0, 12.0) == 0.0
  expect speed(0.0, 12.0) == 0.0

  // In less wind than the table has, and in more.
  expect speed(90.0, 3.0) == 2.2
  expect speed(90.0, 0.0) == 0.0
  expect speed(90.0, 45.0) == 8.0
}

test "a boat doesn't run deeper than its table goes" {
  yacht = Yacht.new(Boat { ..sloop(), angles: [150.0], winds: [10.0], speeds: [6.0] })
  expect [150.0, 155.0, 180.0].map(angle => yacht.speed(angle, 10.0)) == [6.0, 3.0, 0.0]
}

test "the best way downwind depends on the wind" {
  yacht = Yacht.new(sloop())
  expect yacht.best_angles(12.0) == (45.0, 150.0)
  expect yacht.best_angles(20.0) == (45.0, 180.0)
}

test "a table that makes no sense is refused" {
  boat = sloop()
  expect Yacht.new(Boat { ..boat, angles: [] }) fails :bad_angles
  expect Yacht.new(Boat { ..boat, angles: [45.0, each(45.0, 181.0, F64.nan())] }) fails :bad_angles
  expect Yacht.new(Boat { ..boat, winds: [each(0.0, 13.0), 12.0, 20.0] }) fails :bad_winds
  expect Yacht.new(Boat { ..boat, speeds: [1.0] }) fails :bad_speeds
  expect Yacht.new(Boat {
    ..boat,
    speeds: List.filled(18, each(-1.0, F64.nan())),
  }) fails :bad_speeds

  expect Yacht.new(Boat { ..boat, tack_seconds: each(-1, 600) }) fails :bad_turn_time
  expect Yacht.new(Boat { ..boat, gybe_seconds: each(-1, 600) }) fails :bad_turn_time
}
