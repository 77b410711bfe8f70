import ./invented { forecast, hour_zero, hours, outline, point, steady, wind_from }

test "the wind is felt against the moving water" {
  stream = Vector { east: 2.0, north: 0.0 }
  sea = Sea.new(steady(Vector { east: 12.0, north: 0.0 }, 2), steady(stream, 2), [])
  weather = sea.weather(Fix { time: hour_zero, point: point(0.0, 0.0) })
  expect weather == Weather { wind: Vector { east: 10.0, north: 0.0 }, current: stream }
}

test "a sea ends where either forecast does" {
  (breeze, stream) = (wind_from(0.0, 12.0), Vector.toward(90.0))
  sea = Sea.new(steady(breeze, 9), forecast(20, 20, 3, (_, _, _) => stream), [])
  expect sea.forecast_end() == hours(3.0)
  expect sea.covers(Fix { time: hours(3.0), point: point(20.0, 0.0) })

  (time, east) = each((hours(3.0) + 1, 0.0), (hour_zero, 21.0))
  beyond = Fix { time, point: point(east, 0.0) }
  expect not sea.covers(beyond) and sea.weather(beyond) is none
}

test "a refusal says which input is at fault" {
  good = steady(wind_from(0.0, 12.0), 2)
  bad = Grid { ..good, rows: 9 }
  expect Sea.new(bad, good, []) fails :bad_wind(:wrong_size)
  expect Sea.new(good, bad, []) fails :bad_current(:wrong_size)
  expect Sea.new(good, good, [outline([(0.0, 6000.0)])]) fails :bad_coast(_)
}
