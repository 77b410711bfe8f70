// Within an end's pilotage distance, a route may come as near as 0.1 miles to land.

import ../passage { plan }
import ../src/chart { Coast }
import ../src/field { Grid }
import ../src/invented {
  between, hour_zero, hours, northerly, northerly_until, outline, place, sloop, steady, wind_from,
}
import ../src/pilotage { Pilotage }
import ../src/request { Request }
import ../src/sea { Sea }
import ./calls { Call, arrival, planned, replanned }

fn at_one_end(miles: F64, is_start: Bool) -> Pilotage {
  if is_start { Pilotage { start: miles } } else { Pilotage { destination: miles } }
}

fn short_hop(pilotage: Pilotage) -> Request {
  Request { ..between(place(0.0, 0.0), place(1.0, 0.0)), pilotage }
}

test "a distance that isn't from 0 to 10 is refused at either end, by a plan and a replan" {
  sea = northerly(1)
  miles = each(-1.0, -1e-300, 10.000001, 10.1, F64.infinity(), F64.nan())
  request = short_hop(at_one_end(miles, each(true, false)))
  expect plan(sea, sloop(), request, [], _ => true) fails :bad_request(:bad_pilotage)
  expect replanned(sea, request) fails :bad_request(:bad_pilotage)
}

test "any distance from 0 to 10 is taken" {
  sea = northerly(1)
  request = short_hop(at_one_end(each(0.0, -0.0, 1e-300, 10.0), each(true, false)))
  expect replanned(sea, request) is :arrives(_)
}

// The boat is some miles west of the middle, and bound east with a mile of offing.
fn eastward(miles_short: F64, start: F64, destination: F64 = 0.0) -> Request {
  Request {
    ..between(place(-miles_short, 0.0), place(4.0, 0.0)),
    offing: 1.0,
    pilotage: Pilotage { start, destination },
  }
}

fn rock() -> List<Coast> { [outline([(0.0, 0.0)])] }

fn wall_with_gap(gap: F64) -> List<Coast> {
  [outline([(0.0, -70.0), (0.0, -gap / 2.0)]), outline([(0.0, gap / 2.0), (0.0, 70.0)])]
}

test "a boat at sea replans past a rock as it would with no pilotage" {
  // The shorter forecast ends before it arrives.
  (miles_short, end) = (each(0.5, 0.9, 1.5, 3.0), each(hours(2.0), hours(0.5)))
  sea = northerly_until(end, rock())
  expect replanned(sea, eastward(miles_short, 5.0)) == replanned(sea, eastward(miles_short, 0.0))
}

test "if it has to ease its offing for a gap, it still does without pilotage" {
  sea = northerly_until(hours(each(2.0, 0.5)), wall_with_gap(1.4) + [outline([(2.0, 0.0)])])
  request = Request { ..eastward(0.7, 0.0), to: place(6.0, 0.0) }
  usual = replanned(sea, request)
  expect usual is :arrives(_) | :outlasts_forecast(_)
  expect replanned(sea, Request { ..request, pilotage: Pilotage { start: 5.0 } }) == usual
}

test "it uses the start's pilotage if there's no other way" {
  (sea, miles_short) = (northerly_until(hours(2.0), wall_with_gap(0.3)), each(0.7, 3.0))
  expect replanned(sea, eastward(miles_short, 0.0)) is :no_way_by_water
  expect replanned(sea, eastward(miles_short, 5.0)) is :arrives(_)
}

test "or if nothing else arrives in time" {
  sea = northerly_until(hours(2.0), rock())
  soonest = arrival(planned(sea, eastward(3.0, 5.0))).end.time
  expect arrival(replanned(sea, eastward(3.0, 5.0))).end.time > soonest + 120

  short = northerly_until(soonest + 30, rock())
  expect replanned(short, eastward(3.0, 0.0)) is :outlasts_forecast(_)
  expect replanned(short, eastward(3.0, 5.0)) is :arrives(_)
}

test "a boat that isn't at sea replans with pilotage, as it would plan" {
  (sea, request) =
    (northerly_until(hours(2.0), rock() + [outline([(2.0, 0.0)])]), eastward(0.49, 5.0))
  expect replanned(sea, request) == planned(sea, request)
  expect arrival(replanned(sea, request)).end.time
    < arrival(replanned(sea, eastward(0.49, 0.0))).end.time
}

test "a boat at sea keeps its offing until it comes to the destination's pilotage" {
  // The gap needs that pilotage, and the rock is outside it.
  sea = northerly_until(hours(3.0), wall_with_gap(0.6) + [outline([(-5.0, 0.0)])])
  found = arrival(replanned(sea, eastward(each(6.2, 8.0), 5.0, 6.0)))
  expect found.track.any(at => at.position.latitude.abs() * 60.0 > 0.95)
}

fn calls_made(sea: Sea, request: Request, now: Int) -> Int {
  (outcome, told) = Call { sea, request, now }.watched()
  expect outcome is :outlasts_forecast(_)
  told.size
}

test "far from land, pilotage adds no search to a replan" {
  sea = northerly_until(hours(1.0), rock())
  expect calls_made(sea, eastward(6.1, 5.0), hour_zero)
    == calls_made(sea, eastward(6.1, 0.0), hour_zero)
}

test "a cancel stops each of a replan's three searches" {
  set_time_limit(120s)
  (sea, request, now) = (northerly_until(hours(1.0), rock()), eastward(0.9, 5.0), hour_zero + 3540)
  expect calls_made(sea, request, now) > calls_made(sea, eastward(0.9, 0.0), now)
  Call { sea, request, now }.expect_each_cancel_to_stop_it()
}

test "pilotage reaches across the join of a forecast that goes round the globe" {
  (way, is_leaving) = (each(1.0, -1.0), each(true, false))
  globe = Grid { ..steady(wind_from(0.0, 12.0), 2), west: 0.0, east: 240.0 }
  sea = Sea.new(globe, none, wall_with_gap(0.3))
  (berth, offshore) = (place(-3.0 * way, 0.0), place(4.0 * way, 0.0))
  ends = if is_leaving { between(berth, offshore) } else { between(offshore, berth) }
  expect planned(sea, Request { ..ends, pilotage: at_one_end(4.0, is_leaving) }) is :arrives(_)
}
