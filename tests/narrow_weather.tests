// Weather that's the same everywhere, but for a band that a boat crosses in a few minutes.

import random
import ../passage { plan }
import ../src/field { Grid }
import ../src/geo { Vector }
import ../src/invented { between, forecast, hour_zero, place, sloop, steady, wind_from }
import ../src/sea { Sea }
import ../src/yacht { Boat }

// Two hours of forecast, out to 30 nodes each way. `flow` is given the nodes east and north.
fn fine_grid(spacing: F64, flow: fn(F64, F64) -> Vector) -> Grid {
  edge = 30.0 * spacing / 60.0
  grid = forecast(30, 1, 2, (_, east, north) => flow(east, north))
  Grid { ..grid, south: -edge, north: edge, west: -edge, east: edge }
}

test "a boat crosses a stream of one knot that's half a mile wide" {
  stream =
    fine_grid(0.25, (east, _) => Vector { east: 0.0, north: if east == 8.0 { 1.0 } else { 0.0 } })
  sea = Sea.new(steady(wind_from(0.0, 12.0), 2), stream, [])
  made = plan(sea, sloop(), between(place(0.0, 0.0), place(4.0, 0.0)), [hour_zero], _ => true)
  expect made.passages[0].outcome is :arrives(_)
}

test "no narrow band of wind or current closes open water" {
  set_time_limit(120s)
  var rng = random.new(each(0..8))

  // To a fast boat, a coarser grid is just as fine.
  (spacing, pace) = each((0.1, 1.0), (0.25, 1.0), (1.0, 4.0))
  boat = Boat { ..sloop(), speeds: sloop().speeds.map(speed => speed * pace) }

  // The boat reaches across the band, which is one node wide.
  course = 45.0 * F64(rng.below(8))
  (ahead, band) = (Vector.toward(course), rng.float() * 20.0 - 10.0)
  breeze = wind_from(course + 90.0, 12.0)
  is_current = each(true, false)
  (usual, in_band) = if is_current {
    (ahead.times(0.0), Vector.toward(rng.float() * 360.0).times(2.0))
  } else {
    (breeze, breeze.times(0.4))
  }

  banded = fine_grid(spacing, (east, north) => {
    if (ahead.dot(Vector { east, north }) - band).abs() <= 0.5 { in_band } else { usual }
  })

  sea = if is_current { Sea.new(steady(breeze, 2), banded, []) } else { Sea.new(banded, none, []) }
  end = ahead.times(14.0 * spacing)
  request = between(place(-end.east, -end.north), place(end.east, end.north))
  expect plan(sea, boat, request, [hour_zero], _ => true).passages[0].outcome is :arrives(_)
}
