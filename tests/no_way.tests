// There's said to be no way by water just when there's none. The forecasts last a second, so that
// the search finds nothing out.

import random { Rng }
import ../passage { Outcome, plan }
import ../src/chart { Coast }
import ../src/field { Grid }
import ../src/geo { Line, Point, Position, Vector }
import ../src/invented {
  between, forecast, hour_zero, outline, place, point, sloop, steady, wind_from,
}
import ../src/request { Request }
import ../src/sea { Sea }
import ./calls { planned }

fn brief(middle: Position, miles: F64) -> Grid {
  (high, wide) = (miles / 60.0, miles / 60.0 / middle.latitude.to_radians().cos())
  Grid {
    ..steady(wind_from(0.0, 12.0), 1),
    south: middle.latitude - high,
    north: middle.latitude + high,
    west: middle.longitude - wide,
    east: middle.longitude + wide,
    end: hour_zero + 1,
  }
}

fn is_said_to_be_shut(sea: Sea, request: Request) -> Bool {
  planned(sea, request) is :no_way_by_water
}

// Places are in miles ahead and abeam of a gap, for a boat that goes in by it.
data Frame { gap: Point, bearing: F64 }

fn Frame.at(self, ahead: F64, abeam: F64) -> Position {
  way = Vector.toward(@bearing).times(ahead).plus(Vector.toward(@bearing + 90.0).times(abeam))
  (@gap.moved(way, @gap.narrowing()) else panic("it's on the globe")).position()
}

// A square of breakwaters, with the gap in the middle of one side.
fn Frame.basin(self, side: F64, gap: F64) -> List<Coast> {
  half = side / 2.0
  corners = [
    (0.0, gap / 2.0),
    (0.0, half),
    (side, half),
    (side, -half),
    (0.0, -half),
    (0.0, -gap / 2.0),
  ]
  points = corners.map(((ahead, abeam)) => @at(ahead, abeam))
  List.filled_by(5, i => Coast { points: [points[i], points[i + 1]] })
}

test "a gap is open if it's just wide enough, and shut if it's 4% too narrow" {
  set_time_limit(120s)
  draw = each(0..16)
  var rng = random.new(draw)
  (latitude, offing) = ([0.0, 50.0, -62.0, 35.0][draw % 4], [0.1, 0.5, 2.0, 10.0][draw / 4])
  frame = Frame { gap: point(0.0, 60.0 * latitude), bearing: 360.0 * rng.float() }

  // The middle of the smaller basin has one offing of room, so half of that is kept in the gap.
  (side, needed, to_spare) =
    each((7.0 * offing, offing, 1.0001), (2.0 * offing, offing / 2.0, 1.005))
  is_open = each(true, false)
  coasts = frame.basin(side, 2.0 * needed * if is_open { to_spare } else { 0.96 })
  (inside, outside) =
    (frame.at(side / 2.0, 0.0), frame.at(-4.0 * offing, 3.0 * offing * rng.float()))
  request = if rng.below(2) == 0 { between(inside, outside) } else { between(outside, inside) }
  sea = Sea.new(brief(frame.at(0.0, 0.0), 12.0 * offing), none, coasts)
  expect is_said_to_be_shut(sea, Request { ..request, offing }) == not is_open
}

// Floods a lattice of tenths of a mile, from 3 miles west of the middle to 3 miles east. A place
// needs `spare` more room than the rule asks for, and the circles around the ends are that much
// less.
fn has_plain_way(walls: [Line], spare: F64) -> Bool {
  ends = [point(-3.0, 0.0), point(3.0, 0.0)]
  var reached = Set.of([(-30, 0)]), waiting: List<(Int, Int)> = [(-30, 0)]
  while waiting.pop() is some((east, north)) {
    for (x, y) in [(east - 1, north), (east + 1, north), (east, north - 1), (east, north + 1)] {
      if x.abs() > 40 or y.abs() > 40 or reached.has((x, y)) { continue }
      at = point(F64(x) / 10.0, F64(y) / 10.0)
      var offing = 0.5
      for end in ends {
        if end.miles_to(at) <= 1.0 - spare { offing = min(offing, room(walls, end) / 2.0) }
      }

      if room(walls, at) < offing + spare { continue }
      reached.add((x, y))
      waiting.push((x, y))
    }
  }

  reached.has((30, 0))
}

fn room(walls: [Line], at: Point) -> F64 {
  walls.map(wall => wall.gap_to_point(at, 1.0)).min() else F64.infinity()
}

fn drawn_wall(edit rng: Rng) -> Line {
  (east, north) = (8.0 * rng.float() - 4.0, 8.0 * rng.float() - 4.0)
  reach = Vector.toward(360.0 * rng.float()).times(1.5 * rng.float())
  Line {
    from: point(east - reach.east, north - reach.north),
    to: point(east + reach.east, north + reach.north),
  }
}

test "among drawn breakwaters, the answer is that of a plain flood wherever that's sure" {
  set_time_limit(120s)
  var open = 0, shut = 0
  for seed in 0..40 {
    var rng = random.new(seed)
    walls = List
      .filled_by(20, _ => drawn_wall(edit rng))
      .filter(wall => [-3.0, 3.0].all(east => room([wall], point(east, 0.0)) > 0.4))
    coasts = walls.map(wall => Coast { points: [wall.from.position(), wall.to.position()] })
    sea = Sea.new(brief(place(0.0, 0.0), 4.0), none, coasts)
    is_shut = is_said_to_be_shut(sea, between(place(-3.0, 0.0), place(3.0, 0.0)))
    if has_plain_way(walls, 0.05) {
      expect not is_shut
      open += 1
    } else if not has_plain_way(walls, -0.09) {
      expect is_shut
      shut += 1
    }
  }

  expect open >= 10 and shut >= 10
}

test "a shut way isn't blamed on a gale either, and each departure is told of it" {
  rising = forecast(6, 6, 2, (hour, _, _) => wind_from(0.0, 20.0 + 20.0 * hour))
  request = between(place(-3.0, 0.0), place(3.0, 0.0))
  north = each(7.0, 0.0)
  sea = Sea.new(rising, none, [outline([(0.0, -7.0), (0.0, north)])])
  made = plan(
    sea,
    sloop(),
    request,
    [hour_zero, hour_zero - 1, hour_zero + 3600, hour_zero + 60],
    _ => true,
  )
  trapped: Outcome = if north == 7.0 { :no_way_by_water } else { :no_safe_route }
  expect made.passages.map(passage => passage.outcome)
    == [trapped, :not_forecast, :too_windy_to_start, trapped]
}
