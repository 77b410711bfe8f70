// A boat gives away no offing that it could keep, however often it replans.

import random
import ../passage { Outcome }
import ../src/chart { Coast }
import ../src/field { Grid }
import ../src/geo { Line, Point, Vector }
import ../src/invented {
  between, hour_zero, hours, northerly_until, outline, place, point, steady, wind_from,
}
import ../src/pilotage { Pilotage }
import ../src/request { Request }
import ../src/route { Route }
import ../src/sailing { Tack }
import ../src/sea { Sea }
import ./calls { arrival, planned, replanned, route_of }

// Measures on the globe, at 200 places on each run.
fn least_room(sea: Sea, found: Route, rock: Point) -> F64 {
  points = found.track.map(at => sea.point(at.position) else panic("it's on the globe"))
  var least = F64.infinity()
  for i in 1..points.size {
    run = Line { from: points[i - 1], to: points[i].beside(points[i - 1]) }
    for part in 0..=200 {
      least = min(least, run.part_way(F64(part) / 200.0).miles_to(rock))
    }
  }

  least
}

test "in open water, a replan passes a rock no nearer than its offing or than the boat is now" {
  set_time_limit(120s)
  draw = each(0..24)
  var rng = random.new(draw)
  (latitude, offing) = ([0.0, 50.0, -62.0, 75.0][draw % 4], [0.1, 0.6, 2.0][draw / 4 % 3])
  share = [0.5001, 0.5 + 0.5 * rng.float(), 1.0, 1.0001, 1.0 + rng.float()][draw % 5]

  // The rock is dead ahead. Every other forecast ends after 40 minutes.
  (rock, course) = (point(0.0, 60.0 * latitude), 360.0 * rng.float())
  [from, to] = [-share * offing, 2.0 * offing + 0.5].map(miles => {
    rock.moved(Vector.toward(course).times(miles), rock.narrowing()) else panic("it's on the globe")
  }) else panic("there are two")

  wind = Grid {
    ..steady(wind_from(360.0 * rng.float(), 12.0), 1),
    south: latitude - 1.0,
    north: latitude + 1.0,
    end: if draw < 12 { hours(6.0) } else { hour_zero + 2400 },
  }

  sea = Sea.new(wind, none, [Coast { points: [rock.position()] }])
  request = Request { ..between(from.position(), to.position()), offing }
  outcome = replanned(sea, request, if rng.below(2) == 0 { :port } else { :starboard })
  expect draw >= 12 or outcome is :arrives(_)

  // The promise is to within a meter.
  expect least_room(sea, route_of(outcome), rock) >= min(offing, from.miles_to(rock)) - 0.0005
}

test "any replan passes a rock no nearer than 0.1 miles or than the boat is now" {
  set_time_limit(120s)
  draw = each(0..36)
  var rng = random.new(draw)
  (latitude, offing) = ([0.0, 50.0, -62.0, 75.0][draw % 4], [0.1, 0.3, 2.0][draw / 4 % 3])
  room =
    [0.01 + 0.09 * rng.float(), 0.1, 0.1 + 0.1 * rng.float(), 0.2 + 0.3 * rng.float()][rng.below(4)]
  pilotage = Pilotage { start: 5.0 * F64(rng.below(2)), destination: 5.0 * F64(rng.below(2)) }

  // The rock is dead ahead, on a reach. Any quay beyond the destination eases the offing there.
  (rock, course) = (point(0.0, 60.0 * latitude), 360.0 * rng.float())
  [from, to, quay] = [-room, 1.5, [1.52, 9.0][rng.below(2)]].map(miles => {
    rock.moved(Vector.toward(course).times(miles), rock.narrowing()) else panic("it's on the globe")
  }) else panic("there are three")

  wind = Grid {
    ..steady(wind_from(course + 90.0, 12.0), 1),
    south: latitude - 1.0,
    north: latitude + 1.0,
    end: if draw < 24 { hours(3.0) } else { hour_zero + 600 },
  }

  sea = Sea.new(wind, none, [
    Coast { points: [rock.position()] },
    Coast { points: [quay.position()] },
  ])
  request = Request { ..between(from.position(), to.position()), offing, pilotage }
  outcome = replanned(sea, request, :starboard)
  expect draw >= 24 or outcome is :arrives(_)
  expect least_room(sea, route_of(outcome), rock) >= min(0.1, room) - 0.0005
}

// A rock is in the way, some miles ahead. Returns the outcomes of `replan` and `plan`.
fn past_a_rock(ahead: F64, end: Int) -> (Outcome, Outcome) {
  sea = northerly_until(end, [outline([(0.0, 0.0)])])
  request = Request { ..between(place(-ahead, 0.0), place(5.0, 0.0)), offing: 2.0 }
  (replanned(sea, request), planned(sea, request))
}

test "a boat that's nearer than half its offing replans as it would plan" {
  (again, first) = past_a_rock(0.99, hours(3.0))
  expect again == first and first is :arrives(_)
}

test "a replan doesn't lose an arrival that only an eased offing is in time for" {
  (kept, eased) = past_a_rock(1.9, hours(3.0))
  soonest = route_of(eased).end.time
  expect route_of(kept).end.time > soonest + 300

  (again, first) = past_a_rock(1.9, soonest + 120)
  expect again == first and first is :arrives(_)
}

test "the offing is only eased in an onshore tide if the boat has to tack in it" {
  // The boat is a mile off a lee shore. On starboard, the way east is a reach.
  (wind, tide) = (steady(wind_from(180.0, 12.0), 3), steady(Vector { east: 0.0, north: 1.0 }, 3))

  // On port, there may be room to the west for a short board offshore first.
  west = each(-1.02, -1.2)
  sea = Sea.new(wind, tide, [
    outline([(-70.0, 1.0), (2.0, 1.0)]),
    outline([(west, -70.0), (west, 1.0)]),
  ])
  request = Request { ..between(place(0.0, 0.0), place(9.0, -3.0)), offing: 1.5 }
  tack = each(Tack.starboard, :port)
  outcome = replanned(sea, request, tack)
  expect outcome is :arrives(found)
    and found.track.any(at => at.position.latitude > 0.0 and at.position.longitude < 2.0 / 60.0)
      == (tack is :port and west > -1.1)
}

test "a boat keeps its distance from a rock on the other side of a join" {
  way = each(1.0, -1.0)
  globe = Grid { ..steady(wind_from(0.0, 12.0), 3), west: 0.0, east: 240.0 }
  sea = Sea.new(globe, none, [outline([(0.5 * way, 0.0)])])
  request = Request { ..between(place(-0.3 * way, 0.0), place(4.0 * way, 0.0)), offing: 1.0 }
  found = arrival(replanned(sea, request))
  expect least_room(sea, found, point(0.5 * way, 0.0)) >= 0.7995
}
