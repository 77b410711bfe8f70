import ./geo { Position }
import ./invented { forecast, hours, midnight, point, steady }

const still = Vector { east: 0.0, north: 0.0 }

fn sloping(hour: F64, east: F64, north: F64) -> Vector {
  Vector { east: hour + east / 10.0, north: north / 5.0 - hour }
}

test "a flow that changes evenly is read back anywhere, up to the grid's edges" {
  field = Field.new(forecast(60, 30, 4, sloping))
  (hour, east, north) = (each(0.0, 1.25, 4.0), each(-60.0, 7.5, 60.0), each(-60.0, -33.0, 60.0))
  flow = field.flow_at(hours(hour), point(east, north)) else panic("it's covered")
  expect flow.minus(sloping(hour, east, north)).length() < 1e-5
}

test "nothing is made up outside the forecast" {
  field = Field.new(steady(still, 4))
  expect field.flow_at(each(midnight - 1, hours(4.0) + 1), point(0.0, 0.0)) is none
  expect field.flow_at(midnight, point(each(-60.001, 60.001), 0.0)) is none
  expect field.flow_at(midnight, point(0.0, each(-60.001, 60.001))) is none
}

test "a grid may span the place where longitudes restart" {
  (west, east, inside) = each((179.0, -179.0, -179.5), (179.0, 181.0, 180.5), (359.0, 1.0, 0.5))
  field = Field.new(Grid { ..forecast(60, 30, 1, sloping), west, east })
  place = Position { latitude: 0.0, longitude: inside }.point(0) else panic("it's valid")
  expect field.flow_at(midnight, place) == Vector { east: 3.0, north: 0.0 }
}

test "a grid that makes no sense is refused" {
  grid = steady(still, 1)
  expect Field.new(Grid { ..grid, north: each(-1.0, -2.0, 85.1, F64.nan()) }) fails :bad_area
  expect Field.new(Grid { ..grid, east: each(-1.0, 359.5) }) fails :bad_area
  expect Field.new(Grid { ..grid, rows: each(1, 0, Int.min_value()) }) fails :bad_area
  expect Field.new(Grid { ..grid, end: each(midnight, Int.max_value()) }) fails :bad_times
  expect Field.new(Grid { ..grid, frames: 1 }) fails :bad_times
  expect Field.new(Grid { ..grid, columns: 4 }) fails :wrong_size
}

test "missing data is refused, and not sailed through" {
  var grid = steady(still, 1)
  grid.flows[5].north = each(F32(9999.0), F32(F64.nan()))
  expect Field.new(grid) fails :bad_flow(5)
}
