import ./chart { Coast }
import ./engine { Engine }
import ./field { Grid }
import ./invented {
  between, diesel, forecast, hour_zero, hours, island, northerly, open_sea, outline, place, point,
  sloop, steady, wind_from,
}

fn eastward() -> Request { between(place(-30.0, 0.0), place(30.0, 0.0)) }

// Sails 7/6 of a mile to the east.
fn reach(voyage: Voyage, east: F64, north: F64) {
  _ = voyage.sail(Fix { time: hour_zero, point: point(east, north) }, none, :steer(90), 600)
}

test "a step can't jump a breakwater, or pass inside the offing" {
  sea = northerly(2, [outline([(0.0, -5.0), (0.0, 5.0)])])
  voyage = Voyage.new(sea, sloop(), eastward())
  expect reach(voyage, -0.6, each(0.0, 5.4)) fails :land
  expect reach(voyage, -0.6, 5.6) succeeds
}

test "near an end that's close to land, a boat keeps half of the room that's there" {
  sea = northerly(2, [island(-50.0, -9.0, 50.0, -0.2)])
  voyage = Voyage.new(sea, sloop(), eastward())
  expect reach(voyage, each(-30.2, 29.01), 0.0) succeeds
  expect reach(voyage, -30.2, -0.15) fails :land

  // Part of each of these is more than two offings from its end.
  expect reach(voyage, each(-30.0, 28.5), 0.0) fails :land
  expect reach(voyage, 0.0, 0.0) fails :land
}

// Says whether a boat may pass a rock that's abeam of it, some miles after it leaves its berth.
fn may_pass_rock(offing: F64, miles: F64, abeam: F64, piloted: F64 = 0.0) -> Bool {
  sea = northerly(2, [island(-31.0, -1.0, -30.02, 1.0), outline([(miles - 30.0, abeam)])])
  request = Request { ..eastward(), offing, pilotage: Pilotage { start: piloted } }
  voyage = Voyage.new(sea, sloop(), request)
  reach(voyage, max(-30.0, miles - 30.9), 0.0) catch _ { return false }
  true
}

test "the offing is eased place by place, and not for a whole step" {
  // The berth has 0.02 miles of room.
  (offing, miles, needed) = each(
    (1.0, 0.4, 0.01),
    (1.0, 0.51, 0.1),
    (1.0, 1.0, 0.1),
    (1.0, 2.01, 1.0),
    (0.1, 0.1, 0.01),
    (0.1, 0.21, 0.1),
    (0.2, 0.45, 0.2),
  )

  expect may_pass_rock(offing, miles, needed * 1.01)
  expect not may_pass_rock(offing, miles, needed * 0.99)
}

test "so is pilotage, which gives 0.1 miles wherever the offing would be more" {
  (offing, piloted, miles, needed) = each(
    (1.0, 5.0, 0.4, 0.01),
    (1.0, 5.0, 0.51, 0.1),
    (1.0, 5.0, 3.0, 0.1),
    (1.0, 5.0, 5.01, 1.0),
    (1.0, 0.2, 1.0, 0.1),
    (0.1, 5.0, 0.21, 0.1),
    (0.2, 5.0, 0.45, 0.1),
    (20.0, 10.0, 9.0, 0.1),
  )

  expect may_pass_rock(offing, miles, needed * 1.01, piloted)
  expect not may_pass_rock(offing, miles, needed * 0.99, piloted)
}

test "a wide offing is kept in high latitudes, where the meridians close in" {
  (north, offset) = (each(1.0, -1.0), each(-12.0, 12.0))
  wind = Grid {
    ..steady(wind_from(0.0, 12.0), 2),
    south: north * 70.0 - 2.0,
    north: north * 70.0 + 2.0,
    west: -9.0,
    east: 9.0,
  }

  rock = place(0.0, north * 4200.0)
  sea = Sea.new(wind, none, [Coast { points: [rock] }])
  request = Request {
    ..between(place(-400.0, north * 4200.0), place(400.0, north * 4200.0)),
    offing: 20.0,
  }

  voyage = Voyage.new(sea, sloop(), request)

  for east in 4000..5000 {
    fix = Fix { time: hour_zero, point: point(F64(east) / 100.0, north * (4200.0 + offset)) }
    miles = fix.point.miles_to(point(0.0, north * 4200.0))
    if miles < 20.0 { expect voyage.sail(fix, none, :heave_to, 1) fails :land }
    if miles > 20.3 { expect voyage.sail(fix, none, :heave_to, 1) succeeds }
  }
}

test "a clearing has room to spare at its corners, until its last second" {
  // The wind passes 25 knots after 8 minutes.
  rising = forecast(60, 60, 1, (hour, _, _) => wind_from(0.0, 21.0 + 30.0 * hour))
  sea = Sea.new(rising, none, [outline([(4.0, 4.0)])])
  voyage = Voyage.new(sea, sloop(), eastward())
  from = Fix { time: hour_zero, point: point(0.0, 0.0) }
  expect voyage.clearing(from, 480, 2.0, 1.0) is some(window)
    and window.holds(hour_zero + 480, point(2.0, -2.0))
    and not window.holds(hour_zero, point(2.01, 0.0))
  expect voyage.clearing(from, 481, 2.0, 1.0) is none
  expect voyage.clearing(from, 480, 3.0, 1.0) is none
}

test "beside a quay, a boat keeps room for the doubt about where it is" {
  sea = northerly(2, [island(29.0, -9.0, 31.0, -0.004)])
  voyage = Voyage.new(sea, sloop(), eastward())
  from = Fix { time: hour_zero, point: point(29.8, 0.0) }
  expect voyage.sail(Fix { ..from, doubt: 0.003 }, none, :steer(90), 100) succeeds
  expect voyage.sail(Fix { ..from, doubt: 0.005 }, none, :steer(90), 100) fails :land
}

test "a step is refused if the wind passes the limit before it ends" {
  // The wind passes 25 knots after 8 minutes.
  sea = open_sea(forecast(60, 60, 1, (hour, _, _) => wind_from(0.0, 21.0 + 30.0 * hour)))
  voyage = Voyage.new(sea, sloop(), eastward())
  from = Fix { time: hour_zero, point: point(0.0, 0.0) }
  helm = each(Helm.steer(90), :heave_to)
  expect voyage.sail(from, none, helm, 480) succeeds
  expect voyage.sail(from, none, helm, 481) fails :wind
}

test "a boat can't drift ashore while it tacks" {
  stream = steady(geo.Vector { east: 0.0, north: -4.0 }, 2)
  sea = Sea.new(steady(wind_from(0.0, 12.0), 2), stream, [outline([(0.0, -0.6)])])
  voyage =
    Voyage.new(sea, Boat { ..sloop(), tack_seconds: 590 }, Request { ..eastward(), offing: 0.1 })
  from = Fix { time: hours(1.0), point: point(0.0, -0.2) }
  expect voyage.sail(from, :starboard, :steer(45), 600) fails :land
}

test "a request that makes no sense is refused" {
  (sea, boat, good) = (northerly(2, [island(-5.0, -5.0, 5.0, 5.0)]), sloop(), eastward())
  expect Voyage.new(sea, Boat { ..boat, winds: [] }, good) fails :bad_boat(:bad_winds)
  expect Voyage.new(sea, boat, Request {
    ..good,
    max_wind: each(-1.0, F64.nan()),
  }) fails :bad_wind_limit

  expect Voyage.new(sea, boat, Request {
    ..good,
    offing: each(0.0, 21.0, F64.nan()),
  }) fails :bad_offing
}

fn takes(given: Engine) {
  _ = Voyage.new(northerly(2), sloop(), Request { ..eastward(), engine: given })
}

test "an engine is refused unless each of its figures is in range" {
  good = diesel(10.0)
  expect takes(
    each(
      Engine { ..good, speed: each(0.0, -1.0, 20.001, F64.infinity(), F64.nan()) },
      Engine { ..good, fuel_seconds: -1 },
      Engine { ..good, max_wind: each(-0.001, F64.nan()) },
    )
  ) fails :bad_engine

  takes(Engine { speed: 1e-300, fuel_seconds: 0, max_wind: 0.0 })
  takes(Engine { speed: 20.0, fuel_seconds: Int.max_value(), max_wind: F64.infinity() })
}

test "each end has to be afloat, and inside the forecast" {
  (sea, good) = (northerly(2, [island(-5.0, -5.0, 5.0, 5.0)]), eastward())
  (bad, fault) = each(
    (place(0.0, 0.0), PlaceFault.on_land),
    (place(0.0, 61.0), PlaceFault.outside_forecast),
    (place(F64.nan(), 0.0), PlaceFault.not_a_position),
  )

  expect Voyage.new(sea, sloop(), Request { ..good, from: bad }) fails :bad_start(found)
    and found == fault
  expect Voyage.new(sea, sloop(), Request { ..good, to: bad }) fails :bad_destination(found)
    and found == fault
}

test "a run that passes a hair outside a harbor isn't eased as if it were inside" {
  sea = northerly(2, [island(-1.0, -1.0, -0.02, 0.1), outline([(0.6, 0.18)])])
  voyage = Voyage.new(sea, sloop(), between(place(0.0, 0.0), place(30.0, 0.0)))

  // Its middle is an inch more than half a mile from the start, until that's rounded to a Point.
  from = Fix { time: hour_zero, point: Point { x: 1893, y: 9893 } }
  to = Fix { time: hour_zero + 600, point: Point { x: 9893, y: 1892 } }
  expect voyage.check_run(from, to, 0.0) fails :land
}

test "a step is only motored if the wind around it is within both limits" {
  // The wind rises by a knot for each mile east. The step ends a mile on, and a margin is added.
  sea = open_sea(forecast(60, 10, 2, (_, east, _) => wind_from(0.0, max(0.0, east))))
  (crew, motoring) = each((25.0, 8.0), (8.0, 40.0))
  request = Request {
    ..eastward(),
    max_wind: crew,
    engine: Engine { ..diesel(1.0), max_wind: motoring },
  }

  voyage = Voyage.new(sea, sloop(), request)
  _ = voyage.sail(Fix { time: hour_zero, point: point(6.7, 0.0) }, none, :motor(90), 600)
  expect voyage.sail(
    Fix { time: hour_zero, point: point(6.8, 0.0) },
    none,
    :motor(90),
    600,
  ) fails :wind
}

test "a boat is hemmed in by the offing on two opposite sides, and not by one shore" {
  shore = island(-9.0, -9.0, 9.0, -0.6)
  expect not Voyage.new(northerly(2, [shore]), sloop(), eastward())
    .is_hemmed_in(point(0.0, 0.0), 1.0)

  sea = northerly(2, [shore, island(-9.0, 0.9, 9.0, 9.0)])
  miles = each(0.39, 0.41)
  expect Voyage.new(sea, sloop(), eastward()).is_hemmed_in(point(0.0, 0.0), miles) == (miles > 0.4)
}
