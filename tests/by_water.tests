// A route that outlasts the forecast ends about as near as it can by water.

import random
import ../passage { Outcome }
import ../src/chart { Coast }
import ../src/geo { Position, Vector }
import ../src/invented { between, diesel, outline, place, steady, wind_from }
import ../src/request { Request }
import ../src/route { Route }
import ../src/sea { Sea }
import ./calls { planned, replanned }

fn part_of(outcome: Outcome) -> Route {
  :outlasts_forecast(part) = outcome else panic("it can't arrive")
  part
}

fn miles_of(at: Position) -> Vector {
  Vector { east: at.longitude * 60.0, north: at.latitude * 60.0 }
}

test "a route that outlasts the forecast is on its way round a wall, and not to a gap that's shut" {
  set_time_limit(120s)
  draw = each(0..8)
  var rng = random.new(draw)

  // Places are in miles toward the wall and along it. The wind is abeam on the way to its tip.
  (bearing, length) = (360.0 * rng.float(), 20.0 + 15.0 * rng.float())
  (ahead, along) = (Vector.toward(bearing), Vector.toward(bearing + 90.0))
  [start, goal, root, shut_from, shut_to, tip] = [
    (-2.0 - 6.0 * rng.float(), 0.0),
    (3.0 + 6.0 * rng.float(), 0.0),
    (0.0, -90.0),
    (0.0, -1.0),
    (0.0, -1.0 + 0.95 * rng.float()),
    (0.0, length),
  ].map(((toward, beside)) => {
    miles = ahead.times(toward).plus(along.times(beside))
    place(miles.east, miles.north)
  }) else panic("there are six")

  last_hour = 1 + rng.below(2)
  coasts = [Coast { points: [root, shut_from] }, Coast { points: [shut_to, tip] }]
  sea = Sea.new(steady(wind_from(bearing + 180.0, 12.0), last_hour), none, coasts)
  part = part_of(
    if draw % 2 == 0 {
      planned(sea, between(start, goal))
    } else {
      replanned(sea, between(start, goal))
    }
  )

  // The sloop makes 7 knots on that course.
  gained = miles_of(tip).minus(miles_of(start)).length()
    - miles_of(tip).minus(miles_of(part.end.position)).length()
  expect gained > 0.97 * 7.0 * F64(last_hour)
  expect part.miles_to_go.is_near(miles_of(goal).minus(miles_of(part.end.position)).length(), 0.01)
}

test "the engine is used if it ends nearer by water, though that's further in a straight line" {
  sea = Sea.new(steady(wind_from(270.0, each(0.0, 4.0)), 2), none, [
    outline([(0.0, -70.0), (0.0, 30.0)]),
  ])
  request = Request { ..between(place(-2.0, 0.0), place(2.0, 0.0)), engine: diesel(9.0) }
  part = part_of(planned(sea, request))
  expect miles_of(part.end.position).north > 11.5
}
