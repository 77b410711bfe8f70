import ./geo { Position }
import ./invented { forecast, hour_zero, hours, point, steady }

const still = Vector { east: 0.0, north: 0.0 }

fn sloping(hour: F64, east: F64, north: F64) -> Vector {
  Vector { east: hour + east / 10.0, north: north / 5.0 - hour }
}

test "a flow that changes evenly is read back anywhere, up to the grid's edges" {
  field = Field.new(forecast(60, 30, 4, sloping))
  (hour, east, north) = (each(0.0, 1.25, 4.0), each(-60.0, 7.5, 60.0), each(-60.0, -33.0, 60.0))
  flow = field.flow_at(hours(hour), point(east, north)) else panic("it's covered")
  expect flow.minus(sloping(hour, east, north)).length() < 1e-5
}

test "nothing is made up outside the forecast" {
  field = Field.new(steady(still, 4))
  expect field.flow_at(each(hour_zero - 1, hours(4.0) + 1), point(0.0, 0.0)) is none
  expect field.flow_at(hour_zero, point(each(-60.001, 60.001), 0.0)) is none
  expect field.flow_at(hour_zero, point(0.0, each(-60.001, 60.001))) is none
}

test "a grid may span the place where longitudes restart" {
  (west, east, inside) = each((179.0, -179.0, -179.5), (179.0, 181.0, 180.5), (359.0, 1.0, 0.5))
  field = Field.new(Grid { ..forecast(60, 30, 1, sloping), west, east })
  place = Position { latitude: 0.0, longitude: inside }.point(0) else panic("it's valid")
  expect field.flow_at(hour_zero, place) == Vector { east: 3.0, north: 0.0 }
}

test "a grid that makes no sense is refused" {
  grid = steady(still, 1)
  expect Field.new(Grid { ..grid, north: each(-1.0, -2.0, 85.1, F64.nan()) }) fails :bad_area
  expect Field.new(Grid { ..grid, east: each(-1.0, 359.5) }) fails :bad_area
  expect Field.new(Grid { ..grid, rows: each(1, 0, Int.min_value()) }) fails :bad_area
  expect Field.new(Grid { ..grid, end: each(hour_zero, Int.max_value()) }) fails :bad_times
  expect Field.new(Grid { ..grid, frames: 1 }) fails :bad_times
  expect Field.new(Grid { ..grid, columns: 4 }) fails :wrong_size
}

test "missing data is refused, and not sailed through" {
  var grid = steady(still, 1)
  grid.flows[5].north = each(F32(9999.0), F32(F64.nan()))
  expect Field.new(grid) fails :bad_flow(5)
}

// Each node's flow is its column's number, up to 200.
fn numbered(west: F64, east: F64, columns: Int) -> Grid {
  flows = List.filled_by(4 * columns, i => Flow { east: F32(min(i % columns, 200)), north: 0.0 })
  Grid { ..steady(still, 1), west, east, rows: 2, columns, flows }
}

fn east_at(field: Field, longitude: F64) -> F64? {
  field.flow_at(hour_zero, point(60.0 * longitude, 0.0))?.east
}

test "a grid goes round if it ends on its first column or one short, however it's rounded" {
  (west, east, columns) = each(
    (0.0, 360.0, 361),
    (0.0, 359.0, 360),
    (0.0, 180.0, 2),
    (180.0, 179.75, 1440),
    (20.0, 380.0, 361),
    (-360.0, -1.0, 360),
    (0.0, 359.9167, 4320),
    (0.0, 359.916, 4320),
    (0.0, 358.13, 192),
    (0.0, 359.9999, 4321),
    (0.0, 360.00003, 4321),
    (-180.0, 180.00002, 4321),
  )

  field = Field.new(numbered(west, east, columns))
  expect field.is_round
  expect east_at(field, F64(geo.short_way(field.x.first - 1)) / 1e6) is not none
}

test "any other grid keeps its edges" {
  (east, columns) =
    each((358.0, 359), (358.99, 360), (359.5, 360), (359.99, 361), (359.985, 35_999))
  expect east_at(Field.new(numbered(0.0, east, columns)), -0.001) is none
  expect Field.new(numbered(each(0.0, 350.0), 360.5, 361)) fails :bad_area
}

test "the join is interpolated like any cell, and the first column's values count on it" {
  expect east_at(Field.new(numbered(0.0, 270.0, 4)), -30.0) == 1.0
  expect east_at(Field.new(numbered(0.0, 360.0, 5)), -30.0) == 1.0
}
