// Weather that's the same everywhere, but for a band that a boat crosses in a few minutes.

import ../passage { plan }
import ../src/geo { Vector }
import ../src/invented { between, forecast, midnight, place, sloop, steady, wind_from }
import ../src/field { Grid }
import ../src/sea { Sea }

// Two hours of forecast, out to 20 nodes each way. `flow` is given the nodes east and north.
fn fine_grid(spacing: F64, flow: fn(F64, F64) -> Vector) -> Grid {
  edge = 20.0 * spacing / 60.0
  grid = forecast(20, 1, 2, (_, east, north) => flow(east, north))
  Grid { ..grid, south: -edge, north: edge, west: -edge, east: edge }
}

test "a boat crosses a stream of one knot that's half a mile wide" {
  stream =
    fine_grid(0.25, (east, _) => Vector { east: 0.0, north: if east == 8.0 { 1.0 } else { 0.0 } })
  sea = Sea.new(steady(wind_from(0.0, 12.0), 2), stream, [])
  made = plan(sea, sloop(), between(place(0.0, 0.0), place(4.0, 0.0)), [midnight], _ => true)
  expect made.passages[0].outcome is :arrives(_)
}
