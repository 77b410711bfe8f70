import ./audit { arrival_miles }
import ./field { Grid }
import ./geo { Vector }
import ./invented {
  between, forecast, hour_zero, hours, island, open_sea, place, sloop, steady, wind_from,
}
import ./route { Route }
import ./sea { Sea }
import ./surveyor

// Finds the way from the origin to a place due east of it.
fn eastward(sea: Sea, miles: F64) -> Route {
  voyage = Voyage.new(sea, sloop(), between(place(0.0, 0.0), place(miles, 0.0)))
  start = Fix { time: hour_zero, point: voyage.start }
  ways = surveyor.make_guide(voyage, () => {}) else panic("there's a way")
  orders = search(voyage, ways, start, none, (_, _) => {}) else panic("it should arrive")
  found = route.follow(voyage, start, none, orders, () => {})
  expect audit.has_arrived(sea, found.end.position, voyage.destination)
  found
}

fn breeze_from(bearing: F64) -> Sea { open_sea(steady(wind_from(bearing, 12.0), 12)) }

test "a beam reach is one straight leg" {
  route = eastward(breeze_from(0.0), 14.0)
  expect route.legs.map(leg => leg.helm) == [:steer(90)]
  expect route.end.time == hours(2.0)
}

test "a beat takes few tacks, and may be shorter than an hour" {
  // A single tack on the longer beat would fall between the hours, and outside the approach.
  (miles, tacks) = each((2.0, 1), (12.0, 2))
  route = eastward(breeze_from(90.0), miles)
  expect route.tacks == tacks and route.miles_to_go <= arrival_miles

  // The sloop makes 5 knots at 45 degrees, and loses 2 minutes in the tack.
  ideal = hours(miles / (5.0 * 45.0.to_radians().cos())) + 120
  expect (route.end.time - ideal).abs() <= 180
}

test "a long beat in a steady wind has few legs" {
  sea = open_sea(steady(wind_from(90.0, 12.0), 18))
  expect eastward(sea, 55.0).legs.size <= 6
}

test "a boat steers into a current that sets it sideways" {
  sea = Sea.new(steady(wind_from(0.0, 12.0), 12), steady(Vector { east: 0.0, north: 2.0 }, 12), [])
  route = eastward(sea, 14.0)
  expect route.legs.all(leg => leg.helm is :steer(heading) and 100 <= heading <= 110)
  expect route.track.all(point => point.position.latitude.abs() < 0.5 / 60.0)
}

test "a boat sails straight up to a berth that has a quay behind it" {
  sea = Sea.new(steady(wind_from(0.0, 12.0), 12), none, [island(14.52, -1.0, 15.0, 1.0)])
  route = eastward(sea, 14.5)
  expect route.end.time <= hours(14.5 / 7.0) and route.tacks + route.gybes == 0
}

test "after changing weather, a boat stops short of a berth that's hard by the quay" {
  veering = forecast(60, 60, 12, (hour, _, _) => wind_from(min(hour, 2.0) * 45.0, 12.0))
  route = eastward(Sea.new(veering, none, [island(20.001, -1.0, 21.0, 1.0)]), 20.0)
  expect route.miles_to_go <= arrival_miles and route.end.position.longitude * 60.0 < 19.999
}

test "a boat that's already there has arrived" {
  expect eastward(breeze_from(0.0), 0.05).end.time == hour_zero
}

test "a destination at the edge of the forecast is reached as in a wider sea" {
  route = eastward(open_sea(forecast(11, 11, 3, (_, _, _) => wind_from(0.0, 12.0))), 10.95)
  expect route.legs == eastward(breeze_from(0.0), 10.95).legs
  expect route.end.time <= hours(10.95 / 7.0)
}

test "a boat gybes when the wind crosses its stern, and not at the next step" {
  // There's only room to steer 090. The wind is 3 degrees over the port side after 32 minutes.
  veering =
    forecast(60, 60, 3, (hour, _, _) => wind_from(if hour < 1.0 { 240.0 } else { 302.0 }, 12.0))
  route = eastward(open_sea(Grid { ..veering, south: -0.0001, north: 0.0001 }), 10.0)
  expect route.legs.map(leg => (leg.helm, leg.turn))
    == [(:steer(90), none), (:steer(90), some(:gybe))]
  expect (route.legs[1].from.time - (hour_zero + 32 * 60)).abs() <= 30
}
