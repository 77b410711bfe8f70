// A replan only begins with a turn if the boat needs it, or clearly gains by it.

import random
import ../passage { Outcome }
import ../src/geo { Vector }
import ../src/invented { between, hour_zero, hours, northerly_until, outline, place }
import ../src/sailing { Tack }
import ./calls { replanned, route_of }

// The wind is from the north, and the boat is at the origin. A wall may lie some miles to the east.
fn bound_for(to: Vector, tack: Tack?, end: Int, wall: F64 = 50.0) -> Outcome {
  sea = northerly_until(end, [outline([(wall, -70.0), (wall, 70.0)])])
  replanned(sea, between(place(0.0, 0.0), place(to.east, to.north)), tack)
}

fn turns_at_once(outcome: Outcome) -> Bool { route_of(outcome).legs[0].turn is not none }

test "in a beat, a boat holds on to either tack, even if the forecast is short" {
  set_time_limit(120s)
  (tack, end) = (each(Tack.port, :starboard), hours(each(2.0, 5.0)))
  expect not turns_at_once(bound_for(Vector { east: 1.0, north: 12.0 }, tack, end))
}

test "it tacks at once if it can lay the destination with room to spare" {
  to = Vector.toward(290.0).times(each(3.0, 12.0))
  expect turns_at_once(bound_for(to, :port, hours(3.0)))
}

test "it holds on as far as there's room, though that's for less than ten minutes" {
  // On port, the sloop closes the wall at 3.5 knots.
  found = route_of(bound_for(Vector { east: -0.5, north: 3.0 }, :port, hours(3.0), 0.8))
  expect found.legs[0].turn is none and found.legs[1].turn == :tack
  expect found.legs[1].from.time < hour_zero + 600

  expect turns_at_once(bound_for(Vector { east: -0.5, north: 3.0 }, :port, hours(3.0), 0.501))
}

test "holding on costs a few minutes at most, and never an arrival" {
  set_time_limit(120s)
  var rng = random.new(each(0..8))

  // The destination is near to where starboard would lay it.
  to = Vector.toward(305.0 + 15.0 * rng.float()).times(2.0 + 4.0 * rng.float())
  after_tacking = route_of(bound_for(to, :starboard, hours(3.0))).end.time + 120
  expect route_of(bound_for(to, :port, hours(3.0))).end.time <= after_tacking + 330
  expect bound_for(to, :port, after_tacking + 30) is :arrives(_)
}
