// What lies beyond the destination mustn't delay a boat that stops there.

import random
import ../src/field { Grid }
import ../src/geo { Vector }
import ../src/invented { between, hours, outline, place, steady, wind_from }
import ../src/sea { Sea }
import ./calls { arrival, planned }

type Beyond = edge_of_wind | edge_of_current | end_of_forecast | breakwater

// Cuts a grid down to a square that has `rim` on its edge.
fn cut(grid: Grid, rim: Vector) -> Grid {
  edge = max(rim.east.abs(), rim.north.abs()) / 60.0
  Grid { ..grid, south: -edge, north: edge, west: -edge, east: edge }
}

test "a straight reach takes no longer for what's just beyond its end" {
  set_time_limit(120s)
  var rng = random.new(each(0..16))
  (course, miles) = (F64(rng.below(360)), 1.0 + 9.0 * rng.float())
  further = miles + 0.02 + 0.3 * rng.float()
  (goal, rim) = (Vector.toward(course).times(miles), Vector.toward(course).times(further))
  (left, right) = (rim.plus(Vector.toward(course - 90.0)), rim.plus(Vector.toward(course + 90.0)))
  breeze = steady(wind_from(course + 90.0, 12.0), 3)
  sea = match each(Beyond.all) {
    :edge_of_wind => Sea.new(cut(breeze, rim), none, [])
    :edge_of_current => Sea.new(breeze, cut(steady(wind_from(0.0, 0.0), 3), rim), [])
    :end_of_forecast => Sea.new(Grid { ..breeze, end: hours(further / 7.0) }, none, [])
    :breakwater =>
      Sea.new(breeze, none, [outline([(left.east, left.north), (right.east, right.north)])])
  }

  // The sloop reaches at 7 knots.
  request = between(place(0.0, 0.0), place(goal.east, goal.north))
  expect arrival(planned(sea, request)).end.time - hours(miles / 7.0) <= 1
}
