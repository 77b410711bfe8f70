import random
import ./geo { Line, Vector }
import ./invented { forecast, hours, point, steady, wind_from }

fn wind(flow: fn(F64, F64, F64) -> Vector) -> Wind {
  Wind.new(Field.new(forecast(20, 10, 4, flow)))
}

fn window(start: F64, end: F64, from: Point, to: Point) -> Window {
  Window { start: hours(start), end: hours(end), area: Line { from, to }.bounds() }
}

// It blows 40 knots at one node of one frame, and 10 everywhere else.
fn squall(hour: F64, east: F64, north: F64) -> Vector {
  wind_from(270.0, if hour == 2.0 and east == 0.0 and north == 0.0 { 40.0 } else { 10.0 })
}

test "a squall is found between two places and times that are both quiet" {
  weather = wind(squall)
  (from, to) = (point(-10.0, -10.0), point(10.0, 10.0))
  expect weather.strength_at(hours(1.0), from) == 1000
  expect weather.strength_at(hours(3.0), to) == 1000
  expect weather.peak(window(1.0, 3.0, from, to)) == 4000
}

test "a window on a squall's edge isn't charged with its middle" {
  weather = wind(squall)
  expect weather.peak(window(0.0, 1.5, point(-10.0, -10.0), point(10.0, 10.0))) == 2500

  // A quarter of the extra 30 knots is felt here, and that is rounded up.
  expect weather.peak(window(1.0, 3.0, point(5.0, 5.0), point(20.0, 20.0))) == 1751
}

test "gales from opposite sides don't cancel out" {
  weather = wind((_, east, _) => wind_from(if east < 5.0 { 180.0 } else { 0.0 }, 35.0))
  expect weather.strength_at(hours(1.0), point(5.0, 0.0)) == 3500
}

test "a wind of just 20 knots is within a limit of 20, from any side" {
  weather = Wind.new(Field.new(steady(wind_from(F64(each(0..36)) * 10.0, 20.0), 1)))
  expect weather.strength_at(hours(0.5), point(1.0, 2.0)) == 2000
}

test "a wind is let off a ten-thousandth of a knot, and no more" {
  (speed, strength) = each((16.000045, 1600), (12.500051, 1250), (16.00011, 1601))
  weather = Wind.new(Field.new(steady(wind_from(30.0, speed), 1)))
  expect weather.strength_at(hours(0.5), point(1.0, 2.0)) == strength
}

test "the quick test of a limit agrees with the peak" (seed: Int) {
  var rng = random.new(seed)
  weather = wind(squall)
  corners = List.filled_by(2, _ => point(rng.float() * 40.0 - 20.0, rng.float() * 40.0 - 20.0))
  start = rng.float() * 3.0
  around = window(start, start + rng.float(), corners[0], corners[1])
  peak = weather.peak(around)
  expect weather.is_within(around, peak) and not weather.is_within(around, peak - 1)
}
