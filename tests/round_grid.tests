// Where a global forecast's longitudes begin makes no difference to a passage.

import random { Rng }
import ../passage { plan }
import ../src/audit
import ../src/chart { Coast }
import ../src/field { Flow, Grid }
import ../src/geo { Position, Vector }
import ../src/invented {
  between, diesel, forecast, hour_zero, hours, island, place, sloop, steady, wind_from,
}
import ../src/rehearsal
import ../src/request { Request }
import ../src/route { Route }
import ../src/sea { Fix, Sea }
import ../src/voyage { Voyage }
import ../src/yacht { Boat }
import ./calls { arrival, planned }

// It has a node every tenth of a degree.
fn regional(flow: fn(F64, F64, F64) -> Vector) -> Grid { forecast(24, 6, 4, flow) }

// Takes a regional grid round the globe, beginning some tenths of a degree east of Greenwich. Each
// node that's added is a hurricane, even one that lies on the first.
fn global(grid: Grid, first: Int, columns: Int) -> Grid {
  flows = List.filled_by(grid.frames * grid.rows * columns, i => {
    (row, column) = (i / columns, i % columns)
    own = (first + column + grid.columns / 2).floor_mod(3600)
    if own < grid.columns and column < 3600 {
      grid.flows[row * grid.columns + own]
    } else {
      Flow { east: 90.0, north: 90.0 }
    }
  })

  Grid { ..grid, west: F64(first) / 10.0, east: F64(first + columns - 1) / 10.0, columns, flows }
}

fn route_in(sea: Sea, request: Request) -> Route { arrival(planned(sea, request)) }

fn within(edit rng: Rng, miles: F64) -> F64 { miles * (2.0 * rng.float() - 1.0) }

test "a route across a join is as safe and as fast as in a regional forecast" {
  set_time_limit(120s)
  draw = each(0..12)
  var rng = random.new(draw)
  (first, columns) = ([0, -3600, -1, 1, -3599, 0][draw % 6], 3600 + draw / 6)

  // The wind is over the limit near one node, and an island lies about in the way.
  (bearing, squall) = (within(edit rng, 30.0), 6.0 * F64(rng.below(3) - 1))
  wind = regional((hour, east, north) => {
    wind_from(
      bearing + east + 5.0 * hour,
      if east == squall and north == 0.0 { 26.0 } else { 14.0 },
    )
  })

  tide = regional((hour, east, _) => Vector.toward(10.0 * east + 30.0 * hour).times(0.5))
  (west, south) = (within(edit rng, 1.0) - 0.5, within(edit rng, 1.0) - 1.5)
  coasts = [island(west, south, west + 1.0, south + 1.0)]
  way = if rng.below(2) == 0 { 7.5 } else { -7.5 }
  request = between(place(-way, -1.0), place(way, -1.0))

  plain = Sea.new(wind, tide, coasts)
  found = route_in(
    Sea.new(
      if draw % 4 == 3 { wind } else { global(wind, first, columns) },
      if draw % 4 == 2 { tide } else { global(tide, first, columns) },
      coasts,
    ),
    request,
  )

  voyage = Voyage.new(plain, sloop(), request)
  track = found.track.map(at => Fix {
    time: at.time,
    point: plain.point(at.position) else panic("it's on the globe"),
  })

  expect audit.passes(plain, voyage.max_wind, track, () => {})
  expect voyage.offing_rule.is_kept(plain.chart, track, () => {})
  expect rehearsal.passes(voyage, found, () => {})
  expect (found.end.time - route_in(plain, request).end.time).abs() <= 60
}

test "the offing is eased around a berth on both sides of a join" {
  way = each(1.0, -1.0)
  wind = regional((_, _, _) => wind_from(0.0, 12.0))
  coasts = [island(-9.0, 0.2, 9.0, 5.0)]
  request = Request { ..between(place(-0.1 * way, 0.0), place(3.0 * way, 0.0)), offing: 1.0 }
  expect route_in(Sea.new(global(wind, 0, 3600), none, coasts), request).legs.map(leg => leg.helm)
    == route_in(Sea.new(wind, none, coasts), request).legs.map(leg => leg.helm)
}

test "a boat motors across a join as in a regional forecast, and not through a breeze there" {
  way = each(1.0, -1.0)
  wind = regional((_, east, _) => wind_from(0.0, if east == 0.0 { 9.0 } else { 0.0 }))
  request = Request {
    ..between(place(-3.0 * way, 0.0), place(3.0 * way, 0.0)),
    engine: diesel(1.0),
  }

  found = route_in(Sea.new(global(wind, 0, 3600), none, []), request)
  expect found.engine_seconds > 0 and found.legs.any(leg => leg.helm is :steer(_))
  expect found.legs.all(leg => leg.helm is not :motor(_) or leg.peak_wind <= 8.0)
  expect (found.end.time - route_in(Sea.new(wind, none, []), request).end.time).abs() <= 60
}

test "a boat goes the long way round the globe if land shuts the short way" {
  set_time_limit(120s)
  way = each(1.0, -1.0)

  // At 100 knots it's under 19 hours, along a strip that's 0.6 miles wide.
  strip = Grid {
    ..steady(wind_from(0.0, 12.0), 20),
    south: 84.99,
    north: 85.0,
    west: 0.0,
    east: 240.0,
  }

  wall = Coast {
    points: [
      Position { latitude: 84.0, longitude: 90.0 },
      Position { latitude: 86.0, longitude: 90.0 },
    ],
  }

  request = between(
    Position { latitude: 84.995, longitude: 90.0 + 5.0 * way },
    Position { latitude: 84.995, longitude: 90.0 - 5.0 * way },
  )

  racer = Boat { ..sloop(), speeds: sloop().speeds.map(_ => 100.0) }
  outcome =
    plan(Sea.new(strip, none, [wall]), racer, request, [hour_zero], _ => true).passages[0].outcome
  expect outcome is :arrives(found) and found.end.time <= hours(19.0)
}
