import ./field { Grid }
import ./invented { forecast, hours, outline, place, point, steady, wind_from }

// It blows 30 knots at hour 2 and 10 otherwise, and there's a breakwater at 20 miles east.
fn sea() -> Sea {
  wind = forecast(60, 60, 4, (hour, _, _) => wind_from(0.0, if hour == 2.0 { 30.0 } else { 10.0 }))
  Sea.new(wind, none, [outline([(20.0, -5.0), (20.0, 5.0)])])
}

fn track(hours_and_miles: [(F64, F64)]) -> List<Fix> {
  hours_and_miles.map(((hour, east)) => Fix { time: hours(hour), point: point(east, 0.0) })
}

test "a track in open water is safe up to the very limit" {
  expect passes(sea(), 3000, track([(0.0, 0.0), (1.0, 5.0), (4.0, 19.99)]), () => {})
}

test "a gale between two quiet fixes is seen" {
  expect not passes(sea(), 2999, track([(0.0, 0.0), (1.0, 5.0), (3.0, 15.0)]), () => {})
}

test "a track may not cross a coast, or touch one" {
  expect not passes(sea(), 3000, track([(0.0, 15.0), (1.0, each(20.0, 21.0))]), () => {})
}

test "a track may not leave the forecast, or go back in time" {
  expect not passes(
    sea(),
    3000,
    track([(1.0, 0.0), each((4.1, 0.0), (2.0, -61.0), (0.5, 0.0))]),
    () => {},
  )
}

test "a wake is held to the limit, and to the forecast" {
  wake = track([(0.0, 0.0), (1.0, 5.0), (3.0, 15.0)])
  expect stays_within_limit(sea(), 3000, wake) and not stays_within_limit(sea(), 2999, wake)
  expect not stays_within_limit(sea(), 3000, track([(0.0, 15.0), (0.5, -61.0), (1.0, 15.0)]))
}

test "a wake may not cross a coast, or touch one" {
  east = each(19.99, 20.0, 21.0)
  expect stays_afloat(sea(), track([(0.0, 15.0), (0.5, east), (1.0, 15.0)]), () => {})
    == (east < 20.0)
}

test "a wake may curl around the end of a breakwater" {
  corners = [point(19.0, 4.0), point(20.0, 5.1), point(21.0, 4.0)]
  expect stays_afloat(
    sea(),
    corners.map(corner => Fix { time: hours(0.0), point: corner }),
    () => {},
  )
}

test "a boat has arrived within a tenth of a mile, but not across a breakwater" {
  expect has_arrived(sea(), place(5.0, 0.099), point(5.0, 0.0))
  expect not has_arrived(sea(), place(5.0, 0.101), point(5.0, 0.0))
  expect has_arrived(sea(), place(19.95, 0.0), point(19.99, 0.0))
  expect not has_arrived(sea(), place(19.95, 0.0), point(20.01, 0.0))
}

test "a boat may arrive on the east edge of a sea that circles the globe" {
  wind = Grid { ..steady(wind_from(0.0, 10.0), 1), west: -360.0, east: 0.0 }
  globe = Sea.new(wind, none, [outline([(20.0, -5.0), (20.0, 5.0)])])
  expect has_arrived(globe, place(0.0, 0.0), point(-0.05, 0.0))
}

test "land and wind are seen across a join, whichever circle a track's longitudes are in" {
  // It blows 30 knots at 120 degrees west, and 10 at the other two columns.
  grid = forecast(60, 60, 4, (_, east, _) => wind_from(0.0, if east > 0.0 { 30.0 } else { 10.0 }))
  rock = each(-0.5, 0.0, 0.5)
  globe = Sea.new(Grid { ..grid, west: 0.0, east: 240.0 }, none, [outline([(rock, 0.0)])])
  circles = each(-1, 0, 1, 2) * geo.full_circle
  way = each(1.0, -1.0)
  [through, beside] = [0.0, 1.0].map(north => [-way, way].map(east => {
    at = point(east, north)
    Fix { time: hours(0.0), point: Point { ..at, x: at.x + circles } }
  })) else panic("there are two")

  expect not passes(globe, 3000, through, () => {}) and not stays_afloat(globe, through, () => {})
  expect passes(globe, 1001, beside, () => {}) and stays_afloat(globe, beside, () => {})
  expect not passes(globe, 1000, beside, () => {}) and not stays_within_limit(globe, 1000, beside)
}
