import ./chart { Coast }
import ./invented {
  between, forecast, hours, island, midnight, open_sea, outline, place, point, sloop, steady,
  wind_from,
}

fn northerly(coasts: [Coast]) -> Sea { Sea.new(steady(wind_from(0.0, 12.0), 2), none, coasts) }

fn eastward() -> Request { between(place(-30.0, 0.0), place(30.0, 0.0)) }

// Sails 7/6 of a mile to the east.
fn reach(voyage: Voyage, east: F64, north: F64) {
  _ = voyage.sail(Fix { time: midnight, point: point(east, north) }, none, :steer(90), 600)
}

test "a step can't jump a breakwater, or pass inside the offing" {
  sea = northerly([outline([(0.0, -5.0), (0.0, 5.0)])])
  voyage = Voyage.new(sea, sloop(), eastward())
  expect reach(voyage, -0.6, each(0.0, 5.4)) fails :land
  expect reach(voyage, -0.6, 5.6) succeeds
}

test "near an end that's close to land, a boat keeps half of the room that's there" {
  sea = northerly([island(-50.0, -9.0, 50.0, -0.2)])
  voyage = Voyage.new(sea, sloop(), eastward())
  expect reach(voyage, each(-30.0, 28.5), 0.0) succeeds
  expect reach(voyage, -30.0, -0.15) fails :land
  expect reach(voyage, 0.0, 0.0) fails :land
}

test "beside a quay, a boat keeps room for the doubt about where it is" {
  sea = northerly([island(29.0, -9.0, 31.0, -0.004)])
  voyage = Voyage.new(sea, sloop(), eastward())
  from = Fix { time: midnight, point: point(29.8, 0.0) }
  expect voyage.sail(Fix { ..from, doubt: 0.003 }, none, :steer(90), 100) succeeds
  expect voyage.sail(Fix { ..from, doubt: 0.005 }, none, :steer(90), 100) fails :land
}

test "a step is refused if the wind passes the limit before it ends" {
  // The wind passes 25 knots after 8 minutes.
  sea = open_sea(forecast(60, 60, 1, (hour, _, _) => wind_from(0.0, 21.0 + 30.0 * hour)))
  voyage = Voyage.new(sea, sloop(), eastward())
  from = Fix { time: midnight, point: point(0.0, 0.0) }
  helm = each(Helm.steer(90), :heave_to)
  expect voyage.sail(from, none, helm, 480) succeeds
  expect voyage.sail(from, none, helm, 481) fails :wind
}

test "a boat can't drift ashore while it tacks" {
  stream = steady(geo.Vector { east: 0.0, north: -4.0 }, 2)
  sea = Sea.new(steady(wind_from(0.0, 12.0), 2), stream, [outline([(0.0, -0.6)])])
  voyage =
    Voyage.new(sea, Boat { ..sloop(), tack_seconds: 590 }, Request { ..eastward(), offing: 0.1 })
  from = Fix { time: hours(1.0), point: point(0.0, -0.2) }
  expect voyage.sail(from, :starboard, :steer(45), 600) fails :land
}

test "a request that makes no sense is refused" {
  (sea, boat, good) = (northerly([island(-5.0, -5.0, 5.0, 5.0)]), sloop(), eastward())
  expect Voyage.new(sea, Boat { ..boat, winds: [] }, good) fails :bad_boat(:bad_winds)
  expect Voyage.new(sea, boat, Request {
    ..good,
    max_wind: each(-1.0, F64.nan()),
  }) fails :bad_wind_limit

  expect Voyage.new(sea, boat, Request {
    ..good,
    offing: each(0.0, 21.0, F64.nan()),
  }) fails :bad_offing
}

test "each end has to be afloat, and inside the forecast" {
  (sea, good) = (northerly([island(-5.0, -5.0, 5.0, 5.0)]), eastward())
  (bad, fault) = each(
    (place(0.0, 0.0), PlaceFault.on_land),
    (place(0.0, 61.0), PlaceFault.outside_forecast),
    (place(F64.nan(), 0.0), PlaceFault.not_a_position),
  )

  expect Voyage.new(sea, sloop(), Request { ..good, from: bad }) fails :bad_start(found)
    and found == fault
  expect Voyage.new(sea, sloop(), Request { ..good, to: bad }) fails :bad_destination(found)
    and found == fault
}
