import ./invented {
  between, diesel, forecast, hour_zero, hours, northerly, open_sea, place, sloop, steady, wind_from,
}
import ./request { Request }

fn sailed(sea: Sea, orders: [(Helm, F64)]) -> Route {
  request = Request { ..between(place(0.0, 0.0), place(30.0, 0.0)), engine: diesel(2.0) }
  voyage = Voyage.new(sea, sloop(), request)
  start = Fix { time: hour_zero, point: voyage.start }
  follow(
    voyage,
    start,
    none,
    orders.map(((helm, hour)) => Order { helm, until: hours(hour) }),
    () => {},
  )
}

test "hours on one heading are joined into one leg" {
  route = sailed(northerly(9), [(:steer(90), 1.0), (:steer(90), 2.0), (:heave_to, 2.25)])
  expect route.legs.map(leg => (leg.helm, leg.from.time, leg.to.time))
    == [(:steer(90), hour_zero, hours(2.0)), (:heave_to, hours(2.0), hours(2.25))]
  expect route.miles.is_near(14.0, 1e-3) and route.miles_to_go.is_near(16.0, 1e-3)
  expect route.track.size == 15 and route.track.last() == route.end
}

test "tacks and gybes are counted, and each is on the track" {
  route = sailed(northerly(9), [(:steer(45), 1.0), (:steer(315), 2.0), (:steer(150), 3.0)])
  expect route.legs.map(leg => leg.turn) == [none, some(:tack), some(:gybe)]
  expect route.legs.map(leg => leg.tack) == [some(:port), some(:starboard), some(:port)]
  expect route.tacks == 1 and route.gybes == 1
  expect route.track.any(point => point.time == hours(1.0) + 120)
}

test "a wind that shifts across the stern gybes the boat, though its heading stays" {
  veering = forecast(60, 60, 2, (hour, _, _) => wind_from(350.0 + 10.0 * hour, 12.0))
  route = sailed(open_sea(veering), [(:steer(180), 2.0)])
  expect route.legs.map(leg => (leg.tack, leg.turn))
    == [(some(:starboard), none), (some(:port), some(:gybe))]
}

test "the roughest stretch is the time within a knot of the most wind" {
  // It peaks at 22 knots at hour 3, and changes by 4 knots an hour.
  wind = forecast(60, 60, 6, (hour, _, _) => wind_from(0.0, 22.0 - 4.0 * (hour - 3.0).abs()))
  rough = sailed(open_sea(wind), [(:steer(90), 6.0)]).roughest
  expect rough.peak_wind == 22.0
  expect (rough.from.time, rough.to.time) == (hours(3.0) - 1200, hours(3.0) + 1200)
}

test "a route with no orders stays where it is" {
  route = sailed(northerly(9), [])
  expect route.start == route.end and route.miles == 0.0 and route.roughest.peak_wind == 12.0
}

test "a motored leg has no tack or turn, and either tack is free after it" {
  (heading, tack) = each((90, Tack.port), (270, Tack.starboard))
  route = sailed(open_sea(steady(wind_from(0.0, 6.0), 9)), [
    (:steer(90), 1.0),
    (:motor(300), 1.5),
    (:motor(0), 1.75),
    (:steer(heading), 2.0),
  ])

  expect route.legs.map(leg => leg.tack) == [some(:port), none, none, some(tack)]
  expect route.legs.all(leg => leg.turn is none) and route.engine_seconds == 2700
  expect route.legs[2].miles.is_near(1.5, 1e-3) and route.legs[3].miles.is_near(1.1, 1e-3)
}
