fn at(latitude: F64, longitude: F64) -> Point {
  Position { latitude, longitude }.point(-180 * degree) else panic("a test's position is valid")
}

fn line(x1: Int, y1: Int, x2: Int, y2: Int) -> Line {
  Line { from: Point { x: x1, y: y1 }, to: Point { x: x2, y: y2 } }
}

test "both ways to write a longitude give one point" {
  expect at(50.0, 355.0) == at(50.0, -5.0)
  expect at(50.0, 355.0).position() == Position { latitude: 50.0, longitude: -5.0 }
}

test "a sea that spans 180 degrees has no seam" {
  point = Position { latitude: -17.0, longitude: -179.0 }.point(170 * degree)
  expect point?.x == 181 * degree
  expect point?.position().longitude == -179.0
}

test "a position that isn't on the globe is refused" {
  bad = each(360.1, -360.1, F64.nan(), F64.infinity())
  expect Position { latitude: 0.0, longitude: bad }.point(0) is none
  expect Position { latitude: bad / 4.0, longitude: 0.0 }.point(0) is none
}

test "distances are in nautical miles" {
  expect at(10.0, 5.0).miles_to(at(11.0, 5.0)).is_near(60.0, 1e-6)
  expect at(60.0, 5.0).miles_to(at(60.0, 6.0)).is_near(30.0, 1e-3)
  expect at(0.0, -90.0).miles_to(at(0.0, 90.0)).is_near(10_800.0, 1e-3)
}

test "a mile east covers more longitude in the north" {
  start = at(60.0, 0.0)
  expect start.moved(Vector.toward(90.0).times(30.0), start.narrowing()) == at(60.0, 1.0)
}

test "lines touch where they cross, share an end or overlap" {
  expect line(0, 0, 3, 3).touches(line(0, 3, 3, 0))
  expect line(0, 0, 3, 3).touches(line(3, 3, 9, 0))
  expect line(0, 0, 4, 4).touches(line(2, 2, 9, 9))
  expect line(0, 0, 4, 4).touches(line(2, 2, 2, 2))
}

test "lines that only come close don't touch" {
  expect not line(0, 0, 4, 4).touches(line(0, 1, 4, 5))
  expect not line(0, 0, 4, 4).touches(line(5, 5, 9, 9))
  expect not line(0, 0, 4, 4).touches(line(3, 2, 4, 0))
  expect not line(3, 2, 4, 0).touches(line(0, 0, 4, 4))
}

test "the gap between two lines is from the nearest end of either" {
  coast = Line { from: at(0.0, 0.0), to: at(0.0, 2.0) }
  track = Line { from: at(1.0, 1.0), to: at(0.1, 1.0) }
  expect coast.gap_to(track, 1.0).is_near(6.0, 1e-9)
  expect track.gap_to(coast, 1.0).is_near(6.0, 1e-9)
}

test "a line is within some miles of a point for part of its way" {
  track = Line { from: at(0.0, 0.0), to: at(0.0, 1.0) }
  expect track.shares_within(15.0, at(0.15, 0.5), 1.0) is some((first, last))
    and first.is_near(0.3, 1e-9)
    and last.is_near(0.7, 1e-9)
  expect track.shares_within(15.0, at(0.0, 1.0), 1.0) == (0.75, 1.0)
  expect track.shares_within(15.0, each(at(0.0, 1.3), at(0.3, 0.5)), 1.0) is none
}
