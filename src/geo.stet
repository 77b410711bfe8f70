// Positions, and the geometry of short straight lines between them.
//
// The caller gives degrees. Inside, a point is a whole number of millionths of a degree (about
// 11 cm), so whether two lines touch is decided exactly, with no rounding to slip through.

part proofs/crossings

// Degrees north and east. A longitude may be written from -180 to 180, or from 0 to 360.
pub data Position { latitude: F64, longitude: F64 }

pub const degree = 1_000_000
pub const full_circle = 360 * degree

// A nautical mile is a minute of latitude.
pub const mile = F64(degree) / 60.0

// Longitudes run on past 180 degrees, so that a sea that spans that meridian has no seam in it. In
// a sea that goes round the globe, a boat's own run on past the join too.
pub type Longitude = Int where -4 * full_circle <= it <= 4 * full_circle
pub type Latitude = Int where -90 * degree <= it <= 90 * degree
pub data Point { x: Longitude, y: Latitude }

// A distance in nautical miles, or a velocity in knots.
pub data Vector { east: F64, north: F64 }

pub data Line { from: Point, to: Point }
pub data Bounds { west: Int, east: Int, south: Int, north: Int }

// Returns the point that's less than a full circle east of `west`, or none if the position isn't
// on the globe.
pub fn Position.point(self, west: Int) -> Point? {
  require west.abs() <= full_circle

  Point { x: try to_millionths(@longitude, 360), y: try to_millionths(@latitude, 90) }.east_of(west)
}

// Returns none for an angle that's beyond `limit` degrees either way, or isn't a number.
pub fn to_millionths(degrees: F64, limit: u16) -> Int? {
  (degrees * F64(degree)).round().to_int(-Int(limit) * degree, Int(limit) * degree)
}

pub fn Point.position(self) -> Position {
  Position { latitude: F64(@y) / F64(degree), longitude: F64(short_way(@x)) / F64(degree) }
}

// Nothing is lost when a point is given to the caller in degrees.
pub proof fn a_position_reads_back(point: Point, west: Int) {
  require west.abs() <= full_circle

  claim point.position().point(west) == point.east_of(west)

  degrees_read_back(short_way(point.x), 360)

  // A latitude is given as it is.
  degrees_read_back(point.y, 90)
}

proof fn degrees_read_back(angle: Int, limit: u16) {
  require -full_circle <= angle <= full_circle, angle.abs() <= limit * degree

  claim to_millionths(F64(angle) / F64(degree), limit) == angle

  prove (F64(angle) / F64(degree) * F64(degree)).round().to_int(-full_circle, full_circle) == angle
}

// Returns the same angle, as one from -180 degrees up to 180.
pub fn short_way(angle: Int) -> Int {
  (angle + full_circle / 2).floor_mod(full_circle) - full_circle / 2
}

// Returns the same place, less than a full circle east of `west`.
pub fn Point.east_of(self, west: Int) -> Point {
  require west.abs() <= full_circle

  Point { ..self, x: west + (@x - west).floor_mod(full_circle) }
}

// Returns the same place, within half a circle of another, if a Longitude can go so far.
pub fn Point.beside(self, other: Point) -> Point {
  Point { ..self, x: Longitude.of(other.x + short_way(@x - other.x)) else @x }
}

// Returns how long a degree of longitude is here, as a share of a degree of latitude.
pub fn Point.narrowing(self) -> F64 { narrowing_at(F64(@y)) }

pub fn narrowing_at(y: F64) -> F64 { (y / F64(degree)).to_radians().cos() }

// Returns the way to another point, on a flat chart whose meridians have the given narrowing.
pub fn Point.offset_to(self, other: Point, narrowing: F64) -> Vector {
  Vector { east: F64(other.x - @x) * narrowing / mile, north: F64(other.y - @y) / mile }
}

// Returns none if the move would run off the globe.
pub fn Point.moved(self, offset: Vector, narrowing: F64) -> Point? {
  east = try (offset.east * mile / narrowing).round().to_int(-full_circle, full_circle)
  north = try (offset.north * mile).round().to_int(-full_circle, full_circle)
  Point { x: try Longitude.of(@x + east), y: try Latitude.of(@y + north) }
}

// Returns the distance along a great circle.
pub fn Point.miles_to(self, other: Point) -> F64 {
  across = half_sine(other.x - @x).powi(2) * @narrowing() * other.narrowing()
  chord = (half_sine(other.y - @y).powi(2) + across).sqrt()
  2.0 * min(chord, 1.0).asin().to_degrees() * 60.0
}

fn half_sine(angle: Int) -> F64 { (F64(angle) / F64(2 * degree)).to_radians().sin() }

// Returns a vector of length 1. A bearing is in degrees clockwise from true north.
pub fn Vector.toward(bearing: F64) -> Vector {
  Vector { east: bearing.to_radians().sin(), north: bearing.to_radians().cos() }
}

pub fn Vector.plus(self, other: Vector) -> Vector {
  Vector { east: @east + other.east, north: @north + other.north }
}

pub fn Vector.minus(self, other: Vector) -> Vector { @plus(other.times(-1.0)) }

pub fn Vector.times(self, factor: F64) -> Vector {
  Vector { east: @east * factor, north: @north * factor }
}

pub fn Vector.dot(self, other: Vector) -> F64 { @east * other.east + @north * other.north }

// Returns how far the other vector reaches to the right of this one, times this one's length.
pub fn Vector.cross(self, other: Vector) -> F64 { @north * other.east - @east * other.north }

pub fn Vector.length(self) -> F64 { @dot(self).sqrt() }

// Returns a bearing from -180 to 180.
pub fn Vector.bearing(self) -> F64 { @east.atan2(@north).to_degrees() }

// Returns how far along this vector, from 0 to 1, it comes nearest to `target`.
pub fn Vector.nearest_share(self, target: Vector) -> F64 {
  squared = @dot(self)
  if squared == 0.0 { 0.0 } else { (@dot(target) / squared).clamp(0.0, 1.0) }
}

pub fn Point.bounds(self) -> Bounds { Bounds { west: @x, east: @x, south: @y, north: @y } }

pub fn Line.bounds(self) -> Bounds {
  Bounds {
    west: min(@from.x, @to.x),
    east: max(@from.x, @to.x),
    south: min(@from.y, @to.y),
    north: max(@from.y, @to.y),
  }
}

pub fn Bounds.overlaps(self, other: Bounds) -> Bool {
  @west <= other.east and other.west <= @east and @south <= other.north and other.south <= @north
}

pub fn Bounds.joined(self, other: Bounds) -> Bounds {
  Bounds {
    west: min(@west, other.west),
    east: max(@east, other.east),
    south: min(@south, other.south),
    north: max(@north, other.north),
  }
}

// It's rounded toward the southwest.
pub fn Bounds.middle(self) -> Point {
  Point { x: (@west + @east).floor_div(2), y: (@south + @north).floor_div(2) }
}

// Returns the miles from the middle to the furthest corner, which is the northeast.
pub fn Bounds.reach(self, narrowing: F64) -> F64 {
  @middle().offset_to(Point { x: @east, y: @north }, narrowing).length()
}

// Returns how near it comes to the equator.
pub fn Bounds.least_latitude(self) -> Int { max(@south, min(0, @north)).abs() }

pub fn Bounds.widened(self, miles: F64, narrowing: F64) -> Bounds {
  x = (miles * mile / narrowing).ceil().to_int(0, full_circle) else panic("a margin is small")
  y = (miles * mile).ceil().to_int(0, full_circle) else panic("a margin is small")
  Bounds { west: @west - x, east: @east + x, south: @south - y, north: @north + y }
}

// Is positive if the point is to the left of the line, and zero if it's in line with it.
pub fn Line.side_of(self, point: Point) -> Int {
  (@to.x - @from.x) * (point.y - @from.y) - (@to.y - @from.y) * (point.x - @from.x)
}

// Says whether two lines have any point in common, even just an end.
pub fn Line.touches(self, other: Line) -> Bool {
  @bounds().overlaps(other.bounds()) and not @is_beside(other) and not other.is_beside(self)
}

// Says whether the way from a point to the North Pole crosses this line. A line includes its west
// end and not its east end, so a corner where the way crosses a coast counts just once.
pub fn Line.passes_north_of(self, point: Point) -> Bool {
  runs_east = @from.x <= point.x < @to.x
  runs_west = @to.x <= point.x < @from.x
  (runs_east and @side_of(point) < 0) or (runs_west and @side_of(point) > 0)
}

// Says whether all of the other line is on one side of this one.
fn Line.is_beside(self, other: Line) -> Bool {
  (first, second) = (@side_of(other.from), @side_of(other.to))
  (first > 0 and second > 0) or (first < 0 and second < 0)
}

// Two lines that pass through one place always touch.
pub proof fn lines_that_meet_touch(first: Line, second: Line, a: Int, b: Int, whole: Int) {
  require meet(first, second, a, b, whole)

  claim first.touches(second)

  stays_between(first.from.x, first.to.x, a, whole)
  stays_between(first.from.y, first.to.y, a, whole)
  stays_between(second.from.x, second.to.x, b, whole)
  stays_between(second.from.y, second.to.y, b, whole)

  // Their boxes overlap at that place, and neither line is all on one side of the other.
  is_never_beside(first, second, a, b, whole)
  is_never_beside(second, first, b, a, whole)
}

// One place is both `a` parts in `whole` of the way along the first line, and `b` parts along the
// second. It needn't be a whole Point.
pub spec fn meet(first: Line, second: Line, a: Int, b: Int, whole: Int) -> Bool {
  whole > 0
    and 0 <= a <= whole
    and 0 <= b <= whole
    and between(first.from.x, first.to.x, a, whole) == between(second.from.x, second.to.x, b, whole)
    and between(first.from.y, first.to.y, a, whole) == between(second.from.y, second.to.y, b, whole)
}

proof fn is_never_beside(first: Line, second: Line, a: Int, b: Int, whole: Int) {
  require meet(first, second, a, b, whole)

  claim not first.is_beside(second)

  // The meeting place is on the first line, so the sides of the second line's ends cancel out.
  spec sides = between(first.side_of(second.from), first.side_of(second.to), b, whole)
  prove sides == 0

  // They couldn't, if both ends were on one side.
  stays_between(first.side_of(second.from), first.side_of(second.to), b, whole)
}

proof fn stays_between(from: Int, to: Int, parts: Int, whole: Int) {
  require whole > 0, 0 <= parts <= whole

  claim min(from, to) * whole <= between(from, to, parts, whole) <= max(from, to) * whole
}

// The number that's `parts` in `whole` of the way from one number to another, times `whole`.
spec fn between(from: Int, to: Int, parts: Int, whole: Int) -> Int {
  from * (whole - parts) + to * parts
}

// Returns the gap between two lines, in miles on a flat chart with the given narrowing.
pub fn Line.gap_to(self, other: Line, narrowing: F64) -> F64 {
  if @touches(other) { return 0.0 }

  min(
    min(@gap_to_point(other.from, narrowing), @gap_to_point(other.to, narrowing)),
    min(other.gap_to_point(@from, narrowing), other.gap_to_point(@to, narrowing)),
  )
}

pub fn Line.gap_to_point(self, point: Point, narrowing: F64) -> F64 {
  along = @from.offset_to(@to, narrowing)
  target = @from.offset_to(point, narrowing)
  target.minus(along.times(along.nearest_share(target))).length()
}

// Returns how far along this line, from 0 to 1, it's first and last within some miles of a point.
pub fn Line.shares_within(self, miles: F64, point: Point, narrowing: F64) -> (F64, F64)? {
  if @gap_to_point(point, narrowing) > miles { return none }

  along = @from.offset_to(@to, narrowing)
  target = @from.offset_to(point, narrowing)
  length = along.length()
  if length == 0.0 { return (0.0, 1.0) }

  (ahead, abeam) = (along.dot(target) / length, along.cross(target) / length)
  half = max(0.0, miles * miles - abeam * abeam).sqrt()
  (((ahead - half) / length).clamp(0.0, 1.0), ((ahead + half) / length).clamp(0.0, 1.0))
}

// Returns the point that's a share of the way along, from 0 to 1.
pub fn Line.part_way(self, share: F64) -> Point {
  Point { x: number_between(@from.x, @to.x, share), y: number_between(@from.y, @to.y, share) }
}

fn number_between(from: Int, to: Int, share: F64) -> Int {
  from + ((F64(to - from) * share).round().to_int() else panic("a share is from 0 to 1"))
}
