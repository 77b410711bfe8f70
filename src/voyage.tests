import ./engine { Engine }
import ./invented {
  between, diesel, forecast, hour_zero, hours, island, northerly, open_sea, outline, place, point,
  sloop, steady, wind_from,
}

fn eastward() -> Request { between(place(-30.0, 0.0), place(30.0, 0.0)) }

test "a clearing has room to spare at its corners, until its last second" {
  // The wind passes 25 knots after 8 minutes.
  rising = forecast(60, 60, 1, (hour, _, _) => wind_from(0.0, 21.0 + 30.0 * hour))
  sea = Sea.new(rising, none, [outline([(4.0, 4.0)])])
  voyage = Voyage.new(sea, sloop(), eastward())
  from = Fix { time: hour_zero, point: point(0.0, 0.0) }
  expect voyage.clearing(from, 480, 2.0, 1.0) is some(window)
    and window.holds(hour_zero + 480, point(2.0, -2.0))
    and not window.holds(hour_zero, point(2.01, 0.0))
  expect voyage.clearing(from, 481, 2.0, 1.0) is none
  expect voyage.clearing(from, 480, 3.0, 1.0) is none
}

test "beside a quay, a boat keeps room for the doubt about where it is" {
  sea = northerly(2, [island(29.0, -9.0, 31.0, -0.004)])
  voyage = Voyage.new(sea, sloop(), eastward())
  from = Fix { time: hour_zero, point: point(29.8, 0.0) }
  expect voyage.sail(Fix { ..from, doubt: 0.003 }, none, :steer(90), 100) succeeds
  expect voyage.sail(Fix { ..from, doubt: 0.005 }, none, :steer(90), 100) fails :land
}

test "a step is refused if the wind passes the limit before it ends" {
  // The wind passes 25 knots after 8 minutes.
  sea = open_sea(forecast(60, 60, 1, (hour, _, _) => wind_from(0.0, 21.0 + 30.0 * hour)))
  voyage = Voyage.new(sea, sloop(), eastward())
  from = Fix { time: hour_zero, point: point(0.0, 0.0) }
  helm = each(Helm.steer(90), :heave_to)
  expect voyage.sail(from, none, helm, 480) succeeds
  expect voyage.sail(from, none, helm, 481) fails :wind
}

test "a boat can't drift ashore while it tacks" {
  stream = steady(geo.Vector { east: 0.0, north: -4.0 }, 2)
  sea = Sea.new(steady(wind_from(0.0, 12.0), 2), stream, [outline([(0.0, -0.6)])])
  voyage =
    Voyage.new(sea, Boat { ..sloop(), tack_seconds: 590 }, Request { ..eastward(), offing: 0.1 })
  from = Fix { time: hours(1.0), point: point(0.0, -0.2) }
  expect voyage.sail(from, :starboard, :steer(45), 600) fails :land
}

test "a run that passes a hair outside a harbor isn't eased as if it were inside" {
  sea = northerly(2, [island(-1.0, -1.0, -0.02, 0.1), outline([(0.6, 0.18)])])
  voyage = Voyage.new(sea, sloop(), between(place(0.0, 0.0), place(30.0, 0.0)))

  // Its middle is an inch more than half a mile from the start, until that's rounded to a Point.
  from = Fix { time: hour_zero, point: Point { x: 1893, y: 9893 } }
  to = Fix { time: hour_zero + 600, point: Point { x: 9893, y: 1892 } }
  expect voyage.check_run(from, to, 0.0) fails :land
}

test "a step is only motored if the wind around it is within both limits" {
  // The wind rises by a knot for each mile east. The step ends a mile on, and a margin is added.
  sea = open_sea(forecast(60, 10, 2, (_, east, _) => wind_from(0.0, max(0.0, east))))
  (crew, motoring) = each((25.0, 8.0), (8.0, 40.0))
  request = Request {
    ..eastward(),
    max_wind: crew,
    engine: Engine { ..diesel(1.0), max_wind: motoring },
  }

  voyage = Voyage.new(sea, sloop(), request)
  _ = voyage.sail(Fix { time: hour_zero, point: point(6.7, 0.0) }, none, :motor(90), 600)
  expect voyage.sail(
    Fix { time: hour_zero, point: point(6.8, 0.0) },
    none,
    :motor(90),
    600,
  ) fails :wind
}
