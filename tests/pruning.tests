// Passages whose best route looks like a bad one for hours.

import ../src/chart { Coast }
import ../src/geo { Vector }
import ../src/invented {
  between, diesel, forecast, hour_zero, hours, island, northerly, open_sea, outline, place, point,
  sloop, wind_from,
}
import ../src/request { Request }
import ../src/route { Order, Route }
import ../src/sea { Fix, Sea }
import ../src/voyage { Voyage }
import ./calls { arrival, planned }

fn fastest(sea: Sea, request: Request) -> Route { arrival(planned(sea, request)) }

// Returns the miles east and north of the origin that the boat is at, on the hour.
fn position_at(found: Route, hour: F64) -> Vector {
  fix = found.track.first_where(fix => fix.time == hours(hour)) else panic("it's at sea then")
  Vector { east: fix.position.longitude * 60.0, north: fix.position.latitude * 60.0 }
}

test "a boat sails away from the destination to meet tomorrow's wind" {
  // A light westerly dies after 8 hours. Then it blows only along the north and east of the sea.
  sea = open_sea(forecast(60, 10, 36, (hour, east, north) => {
    is_windy = north >= 30.0 or east >= 50.0
    wind_from(270.0, if hour <= 8.0 { 6.0 } else if is_windy { 20.0 } else { 1.0 })
  }))

  request = between(place(-50.0, -10.0), place(50.0, -10.0))
  found = fastest(sea, request)
  expect position_at(found, 8.0).minus(Vector { east: 50.0, north: -10.0 }).length() > 90.0
  expect position_at(found, 12.0).north > 25.0

  // It does at least as well as a navigator who saw the same chance.
  voyage = Voyage.new(sea, sloop(), request)
  by_hand = route.follow(
    voyage,
    Fix { time: hour_zero, point: voyage.start },
    none,
    [
      Order { helm: :steer(0), until: hours(9.0) },
      Order { helm: :steer(90), until: hours(23.0) },
      Order { helm: :steer(180), until: hours(28.0) },
    ],
    () => {},
  )

  expect by_hand.miles_to_go < 2.5 and found.end.time < by_hand.end.time
}

test "a boat stands off until a gale has left the destination" {
  sea = open_sea(forecast(60, 10, 20, (hour, east, _) => {
    wind_from(0.0, if 2.0 <= hour <= 10.0 and east >= 10.0 { 40.0 } else { 12.0 })
  }))

  // The wind is back to 25 knots at hour 10.54, when the boat can be waiting 4.6 miles east.
  found = fastest(sea, between(place(0.0, 0.0), place(30.0, 0.0)))
  expect found.roughest.peak_wind <= 25.0
  expect hours(13.5) < found.end.time < hours(14.5)
}

test "a boat runs from a gale, and comes back over water that it has crossed" {
  // The gale comes from the east as far as 20 miles behind the start, and then blows out.
  sea = open_sea(forecast(60, 10, 24, (hour, east, _) => {
    wind_from(0.0, if hour <= 12.0 and east >= max(-20.0, 20.0 - 5.0 * hour) { 40.0 } else { 12.0 })
  }))

  found = fastest(sea, between(place(0.0, 0.0), place(25.0, 0.0)))
  expect position_at(found, 12.0).east < -20.0 and found.roughest.peak_wind <= 25.0
  expect found.end.time < hours(20.5)
}

fn among(coasts: [Coast]) -> Sea { northerly(48, coasts) }

test "a destination just across a breakwater isn't reached through it" {
  found = fastest(
    among([outline([(0.0, -10.0), (0.0, 10.0)])]),
    between(place(-0.03, 0.0), place(0.03, 0.0)),
  )
  expect found.miles > 20.0
}

test "a narrow gap in a long coast is found" {
  gap = each(-17.0, 3.3, 21.0)
  wall = [island(0.0, -70.0, 2.0, gap - 0.7), island(0.0, gap + 0.7, 2.0, 70.0)]
  found = fastest(among(wall), between(place(-40.0, 0.0), place(30.0, 0.0)))
  expect found.end.time < hours(13.5)
}

test "a boat backs out of a bay that faces away from the destination" {
  bay = [island(-30.0, 8.0, 6.0, 9.0), island(-30.0, -9.0, 6.0, -8.0), island(5.0, -9.0, 6.0, 9.0)]
  found = fastest(among(bay), between(place(0.0, 0.0), place(10.0, 0.0)))
  expect position_at(found, 4.0).east < -20.0

  // Shaving the north side takes 4.7 hours out, 0.6 up, 5.3 back and 1.7 down.
  expect found.end.time < hours(12.3 * 1.02)
}

// A channel through a long coast, 2 miles wide, that goes east, back west, and east again.
fn winding_channel() -> List<Coast> {
  [
    island(0.0, -70.0, 1.0, -1.0),
    island(0.0, -2.0, 9.0, -1.0),
    island(8.0, -2.0, 9.0, 5.0),
    island(0.0, 1.0, 6.0, 2.0),
    island(0.0, 1.0, 1.0, 70.0),
    island(3.0, 4.0, 9.0, 5.0),
    island(0.0, 7.0, 9.0, 8.0),
  ]
}

test "a boat follows a channel whose bends are less than an hour apart" {
  found = fastest(among(winding_channel()), between(place(-50.0, 0.0), place(50.0, 6.0)))
  expect found.end.time < hours(21.0)
}

test "a channel isn't given up because a calm fell while a boat was in it" {
  wind = forecast(
    60,
    60,
    36,
    (hour, _, _) => wind_from(0.0, if 6.0 <= hour <= 9.0 { 0.0 } else { 12.0 }),
  )
  found =
    fastest(Sea.new(wind, none, winding_channel()), between(place(-30.0, 0.0), place(30.0, 6.0)))
  expect found.end.time < hours(20.0)
}

test "fuel is kept through a winding channel, for a calm beyond it" {
  set_time_limit(120s)

  // Motoring would gain a little anywhere, but it takes nearly all of the fuel to cross the calm.
  wind = forecast(30, 2, 14, (_, east, _) => wind_from(0.0, if east >= 14.0 { 0.0 } else { 7.0 }))
  request = Request { ..between(place(-4.0, 0.0), place(25.0, 6.0)), engine: diesel(2.0) }
  expect fastest(Sea.new(wind, none, winding_channel()), request).engine_seconds > 6600
}

test "fuel is kept for tomorrow, even if it gains only a little more then" {
  set_time_limit(120s)

  // The sloop reaches at 2.9 knots until hour 5, and at 2.2 from hour 6.
  wind = forecast(60, 60, 14, (hour, _, _) => wind_from(0.0, if hour <= 5.0 { 4.0 } else { 3.0 }))
  request = Request { ..between(place(-20.0, 0.0), place(20.0, 0.0)), engine: diesel(3.0) }
  found = fastest(open_sea(wind), request)
  expect found.legs.all(leg => leg.helm is not :motor(_) or leg.from.time >= hours(6.0))
  expect found.engine_seconds > 10_500
}
