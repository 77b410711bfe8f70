import ./chart { Coast }
import ./field { Grid }
import ./invented {
  between, hour_zero, island, northerly, outline, place, point, sloop, steady, wind_from,
}
import ./pilotage { Pilotage }
import ./request { Request }
import ./sea { Fix, Sea }
import ./voyage { Voyage }

fn eastward() -> Request { between(place(-30.0, 0.0), place(30.0, 0.0)) }

// Sails 7/6 of a mile to the east.
fn reach(voyage: Voyage, east: F64, north: F64) {
  _ = voyage.sail(Fix { time: hour_zero, point: point(east, north) }, none, :steer(90), 600)
}

test "a step can't jump a breakwater, or pass inside the offing" {
  sea = northerly(2, [outline([(0.0, -5.0), (0.0, 5.0)])])
  voyage = Voyage.new(sea, sloop(), eastward())
  expect reach(voyage, -0.6, each(0.0, 5.4)) fails :land
  expect reach(voyage, -0.6, 5.6) succeeds
}

test "near an end that's close to land, a boat keeps half of the room that's there" {
  sea = northerly(2, [island(-50.0, -9.0, 50.0, -0.2)])
  voyage = Voyage.new(sea, sloop(), eastward())
  expect reach(voyage, each(-30.2, 29.01), 0.0) succeeds
  expect reach(voyage, -30.2, -0.15) fails :land

  // Part of each of these is more than two offings from its end.
  expect reach(voyage, each(-30.0, 28.5), 0.0) fails :land
  expect reach(voyage, 0.0, 0.0) fails :land
}

// Says whether a boat may pass a rock that's abeam of it, some miles after it leaves its berth.
fn may_pass_rock(offing: F64, miles: F64, abeam: F64, piloted: F64 = 0.0) -> Bool {
  sea = northerly(2, [island(-31.0, -1.0, -30.02, 1.0), outline([(miles - 30.0, abeam)])])
  request = Request { ..eastward(), offing, pilotage: Pilotage { start: piloted } }
  voyage = Voyage.new(sea, sloop(), request)
  reach(voyage, max(-30.0, miles - 30.9), 0.0) catch _ { return false }
  true
}

test "the offing is eased place by place, and not for a whole step" {
  // The berth has 0.02 miles of room.
  (offing, miles, needed) = each(
    (1.0, 0.4, 0.01),
    (1.0, 0.51, 0.1),
    (1.0, 1.0, 0.1),
    (1.0, 2.01, 1.0),
    (0.1, 0.1, 0.01),
    (0.1, 0.21, 0.1),
    (0.2, 0.45, 0.2),
  )

  expect may_pass_rock(offing, miles, needed * 1.01)
  expect not may_pass_rock(offing, miles, needed * 0.99)
}

test "so is pilotage, which gives 0.1 miles wherever the offing would be more" {
  (offing, piloted, miles, needed) = each(
    (1.0, 5.0, 0.4, 0.01),
    (1.0, 5.0, 0.51, 0.1),
    (1.0, 5.0, 3.0, 0.1),
    (1.0, 5.0, 5.01, 1.0),
    (1.0, 0.2, 1.0, 0.1),
    (0.1, 5.0, 0.21, 0.1),
    (0.2, 5.0, 0.45, 0.1),
    (20.0, 10.0, 9.0, 0.1),
  )

  expect may_pass_rock(offing, miles, needed * 1.01, piloted)
  expect not may_pass_rock(offing, miles, needed * 0.99, piloted)
}

test "a wide offing is kept in high latitudes, where the meridians close in" {
  (north, offset) = (each(1.0, -1.0), each(-12.0, 12.0))
  wind = Grid {
    ..steady(wind_from(0.0, 12.0), 2),
    south: north * 70.0 - 2.0,
    north: north * 70.0 + 2.0,
    west: -9.0,
    east: 9.0,
  }

  rock = place(0.0, north * 4200.0)
  sea = Sea.new(wind, none, [Coast { points: [rock] }])
  request = Request {
    ..between(place(-400.0, north * 4200.0), place(400.0, north * 4200.0)),
    offing: 20.0,
  }

  voyage = Voyage.new(sea, sloop(), request)

  for east in 4000..5000 {
    fix = Fix { time: hour_zero, point: point(F64(east) / 100.0, north * (4200.0 + offset)) }
    miles = fix.point.miles_to(point(0.0, north * 4200.0))
    if miles < 20.0 { expect voyage.sail(fix, none, :heave_to, 1) fails :land }
    if miles > 20.3 { expect voyage.sail(fix, none, :heave_to, 1) succeeds }
  }
}

test "a boat is hemmed in by the offing on two opposite sides, and not by one shore" {
  shore = island(-9.0, -9.0, 9.0, -0.6)
  expect not Voyage.new(northerly(2, [shore]), sloop(), eastward()).fairway
    .is_hemmed_in(point(0.0, 0.0), 1.0)

  sea = northerly(2, [shore, island(-9.0, 0.9, 9.0, 9.0)])
  miles = each(0.39, 0.41)
  expect Voyage.new(sea, sloop(), eastward()).fairway.is_hemmed_in(point(0.0, 0.0), miles)
    == (miles > 0.4)
}
