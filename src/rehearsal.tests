import ./invented { between, hour_zero, hours, northerly, outline, place, sloop, steady, wind_from }
import ./request { Request }
import ./route { Order }
import ./sea { Sea }

fn eastward() -> Request { between(place(0.0, 0.0), place(30.0, 0.0)) }

fn passes_in(sea: Sea, route: Route) -> Bool {
  passes(Voyage.new(sea, sloop(), eastward()), route, () => {})
}

// Seven miles to the east, and then a tack to the northwest.
fn dogleg() -> Route {
  sea = northerly(3)
  voyage = Voyage.new(sea, sloop(), eastward())
  route.follow(
    voyage,
    Fix { time: hour_zero, point: voyage.start },
    none,
    [Order { helm: :steer(90), until: hours(1.0) }, Order { helm: :steer(315), until: hours(1.5) }],
    () => {},
  )
}

test "a route passes in the sea that it was made for" { expect passes_in(northerly(3), dogleg()) }

test "a route fails if a leg has the wrong heading, or leaves out its turn" {
  var wrong = dogleg()
  if each(true, false) { wrong.legs[0].helm = :steer(91) } else { wrong.legs[1].turn = none }
  expect not passes_in(northerly(3), wrong)
}

test "a route fails if the boat is set too far from its track" {
  knots = each(0.015, 0.02)
  sea = Sea.new(steady(wind_from(0.0, 12.0), 3), steady(Vector { east: 0.0, north: knots }, 3), [])
  expect passes_in(sea, dogleg()) == (1.5 * knots < max_stray)
}

test "a route fails if the boat touches land that the track clears" {
  set = steady(Vector { east: 0.0, north: 0.01 }, 3)
  sea = Sea.new(steady(wind_from(0.0, 12.0), 3), set, [outline([(3.0, 0.001), (3.0, 0.1)])])
  expect not passes_in(sea, dogleg())
  expect passes_in(northerly(3, [outline([(3.0, 0.001), (3.0, 0.1)])]), dogleg())
}

test "a route fails for land in its last minutes" {
  expect not passes_in(northerly(3, [outline([(5.4, 1.4), (5.6, 1.6)])]), dogleg())
}

test "a route fails if the boat meets too much wind" {
  sea = northerly(3)
  timid = Voyage.new(sea, sloop(), Request { ..eastward(), max_wind: 11.99 })
  expect not passes(timid, dogleg(), () => {})
}

test "a route fails for land that's met in just one second, on either side of a seam in its wake" {
  east = 7.0 * (F64(each(0, 599, 600, 3599)) + 0.5) / 3600.0
  expect not passes_in(northerly(3, [outline([(east, -0.0002), (east, 0.0002)])]), dogleg())
}

test "a route fails if its track leaves out the end, or goes back in time" {
  var wrong = dogleg()
  if each(true, false) {
    _ = wrong.track.pop()
  } else {
    wrong.track.insert(2, Waypoint { ..wrong.track[1], time: hour_zero })
  }

  expect not passes_in(northerly(3), wrong)
}
