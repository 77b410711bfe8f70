// Invented seas and weather for the tests. Places are in miles east and north of 0°N 0°E, where a
// mile is a minute of either latitude or longitude, and times are in hours from `hour_zero`.

import ./chart { Coast }
import ./engine { Engine }
import ./field { Flow, Grid }
import ./geo { Point, Position, Vector }
import ./request { Request }
import ./sea { Sea }
import ./yacht { Boat }

// Any time would do. This one is 08:00 UTC on 15 January 2027.
pub const hour_zero = 1_800_000_000

pub fn hours(count: F64) -> Int {
  hour_zero + ((count * 3600.0).round().to_int() else panic("a test's time is valid"))
}

pub fn place(east: F64, north: F64) -> Position {
  Position { latitude: north / 60.0, longitude: east / 60.0 }
}

pub fn point(east: F64, north: F64) -> Point {
  place(east, north).point(-180 * geo.degree) else panic("a test's place is valid")
}

// A wind is named for where it comes from.
pub fn wind_from(bearing: F64, knots: F64) -> Vector { Vector.toward(bearing).times(-knots) }

// An hourly forecast out to `reach` miles each way, with a node every `spacing` miles. `flow` is
// given the hour, and the miles east and north.
pub fn forecast(
  reach: Int,
  spacing: Int,
  last_hour: Int,
  flow: fn(F64, F64, F64) -> Vector,
) -> Grid {
  var flows = List<Flow>()
  for hour in 0..=last_hour {
    for north in 0..=2 * reach / spacing {
      for east in 0..=2 * reach / spacing {
        vector = flow(F64(hour), F64(east * spacing - reach), F64(north * spacing - reach))
        flows.push(Flow { east: F32(vector.east), north: F32(vector.north) })
      }
    }
  }

  edge = F64(reach) / 60.0
  nodes = 2 * reach / spacing + 1
  Grid {
    south: -edge,
    north: edge,
    west: -edge,
    east: edge,
    start: hour_zero,
    end: hours(F64(last_hour)),
    rows: nodes,
    columns: nodes,
    frames: last_hour + 1,
    flows,
  }
}

pub fn steady(flow: Vector, last_hour: Int) -> Grid {
  forecast(60, 60, last_hour, (_, _, _) => flow)
}

pub fn outline(corners: [(F64, F64)]) -> Coast {
  Coast { points: corners.map(((east, north)) => place(east, north)) }
}

pub fn island(west: F64, south: F64, east: F64, north: F64) -> Coast {
  outline([(west, south), (east, south), (east, north), (west, north)])
}

// A cruising sloop. In 12 knots of wind she beats at 5 knots, reaches at 7 and runs at 5.
pub fn sloop() -> Boat {
  Boat {
    angles: [45.0, 60.0, 90.0, 120.0, 150.0, 180.0],
    winds: [6.0, 12.0, 20.0],
    speeds: concat_rows([
      [3.0, 3.8, 4.4, 4.0, 3.2, 2.5],
      [5.0, 6.2, 7.0, 7.0, 6.2, 5.0],
      [5.5, 6.8, 8.0, 8.4, 8.0, 7.2],
    ]),
    tack_seconds: 120,
    gybe_seconds: 60,
  }
}

// It makes 6 knots, in up to 8 knots of wind.
pub fn diesel(fuel_hours: F64) -> Engine {
  Engine { speed: 6.0, fuel_seconds: hours(fuel_hours) - hour_zero, max_wind: 8.0 }
}

fn concat_rows(rows: [[F64; 6]]) -> List<F64> { rows.flat_map(row => copy row[..]) }

pub fn open_sea(wind: Grid) -> Sea { Sea.new(wind, none, []) }

// Twelve knots from the north, and no current.
pub fn northerly(last_hour: Int, coasts: [Coast] = []) -> Sea {
  Sea.new(steady(wind_from(0.0, 12.0), last_hour), none, coasts)
}

// The same wind in just two frames, so that the forecast can end at any second.
pub fn northerly_until(end: Int, coasts: [Coast]) -> Sea {
  Sea.new(Grid { ..steady(wind_from(0.0, 12.0), 1), end }, none, coasts)
}

// The crew accepts 25 knots, and keeps half a mile off.
pub fn between(from: Position, to: Position) -> Request {
  Request { from, to, max_wind: 25.0, offing: 0.5 }
}
