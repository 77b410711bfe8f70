// Plans with inputs that are allowed but absurd: hurricanes, torrents, grids a few yards or a whole
// globe wide, and boats that do 100 knots or none.

import random { Rng }
import ../passage { replan }
import ../src/chart { Coast }
import ../src/engine { Engine }
import ../src/field { Flow, Grid }
import ../src/geo { Position }
import ../src/invented { hour_zero }
import ../src/request { Request }
import ../src/sailing { Tack }
import ../src/sea { Sea }
import ../src/yacht { Boat }

fn one_of<T: Copy>(edit rng: Rng, choices: [T]) -> T { choices[rng.below(choices.size)] }

fn wild_area(edit rng: Rng) -> Grid {
  (south, north) = one_of(edit rng, [(-85.0, 85.0), (84.7, 85.0), (-0.0001, 0.0001), (50.0, 50.3)])
  (west, east) = one_of(edit rng, [(-360.0, 0.0), (359.8, 360.0), (179.9, 180.2), (0.0, 0.0001)])
  end = hour_zero + one_of(edit rng, [1, 601, 3600, 5000])
  Grid {
    south,
    north,
    west,
    east,
    start: hour_zero,
    end,
    rows: 3,
    columns: 3,
    frames: 3,
    flows: [],
  }
}

fn with_flows(edit rng: Rng, area: Grid) -> Grid {
  most = one_of(edit rng, [0.0, 2.0, 20.0, 210.0])
  parts = List.filled_by(54, _ => F32((rng.float() * 2.0 - 1.0) * most))
  Grid { ..area, flows: List.filled_by(27, i => Flow { east: parts[i], north: parts[27 + i] }) }
}

fn somewhere(edit rng: Rng, area: Grid) -> Position {
  shares = [0.0, 1.0, 0.5, rng.float(), rng.float(), rng.float()]
  Position {
    latitude: area.south + (area.north - area.south) * one_of(edit rng, shares),
    longitude: area.west + (area.east - area.west) * one_of(edit rng, shares),
  }
}

fn wild_boat(edit rng: Rng) -> Boat {
  Boat {
    angles: [one_of(edit rng, [0.0, 45.0]), one_of(edit rng, [45.001, 180.0])],
    winds: [one_of(edit rng, [1e-300, 10.0, 300.0])],
    speeds: List.filled_by(2, _ => one_of(edit rng, [0.0, 6.0, 100.0])),
    tack_seconds: one_of(edit rng, [0, 599]),
    gybe_seconds: one_of(edit rng, [0, 599]),
  }
}

test "an absurd request never crashes, and any route that it gets keeps the limit" {
  set_time_limit(120s)
  var rng = random.new(each(0..60))
  area = wild_area(edit rng)
  coast = Coast { points: List.filled_by(rng.below(4), _ => somewhere(edit rng, area)) }
  sea = Sea.new(with_flows(edit rng, area), with_flows(edit rng, area), [coast])
  request = Request {
    from: somewhere(edit rng, area),
    to: somewhere(edit rng, area),
    max_wind: one_of(edit rng, [0.0, 20.0, F64.infinity()]),
    offing: one_of(edit rng, [0.1, 20.0]),
  }

  tack = one_of(edit rng, [none, some(Tack.port)])
  outcome = replan(sea, wild_boat(edit rng), request, hour_zero, tack, _ => true) catch problem {
    expect problem is :bad_request(:bad_start(:on_land) | :bad_destination(:on_land))
    return
  }

  if outcome is :arrives(found) | :outlasts_forecast(found) {
    expect found.roughest.peak_wind <= request.max_wind and found.end.time <= area.end
    expect if outcome is :arrives(_) {
      found.miles_to_go <= 0.1
    } else {
      found.end.time == area.end
    }
  }
}

test "an absurd engine never crashes, keeps its limits, and never loses an arrival" {
  set_time_limit(120s)
  var rng = random.new(each(0..60))
  area = Grid { ..wild_area(edit rng), south: 50.0, north: 50.05, west: 359.95, east: 360.0 }
  coast = Coast { points: List.filled_by(rng.below(3), _ => somewhere(edit rng, area)) }
  current = if rng.below(2) == 0 { some(with_flows(edit rng, area)) } else { none }
  sea = Sea.new(with_flows(edit rng, area), current, [coast])
  (from, to, boat) = (somewhere(edit rng, area), somewhere(edit rng, area), wild_boat(edit rng))
  request = Request { from, to, max_wind: one_of(edit rng, [20.0, F64.infinity()]), offing: 0.1 }
  given = Engine {
    speed: one_of(edit rng, [1e-300, 6.0, 20.0]),
    fuel_seconds: one_of(edit rng, [1, 599, 600, 601, 1500, Int.max_value()]),
    max_wind: one_of(edit rng, [0.0, 1.5, 15.0, F64.infinity()]),
  }

  sailed = replan(sea, boat, request, hour_zero, :port, _ => true) catch problem {
    expect problem is :bad_request(:bad_start(:on_land) | :bad_destination(:on_land))
    return
  }

  outcome = replan(sea, boat, Request { ..request, engine: given }, hour_zero, :port, _ => true)
  expect outcome is :arrives(_) or sailed is not :arrives(_)
  if outcome is :arrives(found) | :outlasts_forecast(found) {
    expect found.engine_seconds <= given.fuel_seconds
    expect found.legs.all(leg => leg.helm is not :motor(_) or leg.peak_wind <= given.max_wind)
  }
}
