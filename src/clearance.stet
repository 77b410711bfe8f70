// Distances that are decided in whole numbers, so that they can be proved of every place on a line.
//
// They're in millionths of a degree of latitude, and are measured on a flat chart.

part proofs/clearance

import ./geo { Bounds, Line, Point, Vector }

// A flat chart's scale is the length of a degree of longitude, where one of latitude is
// `full_scale`.
const full_scale = 1 << 20
pub type Scale = Int where 1 <= it <= full_scale
pub type Distance = Int where 0 <= it <= geo.degree

// A line is cut into this many parts.
pub const all_parts = 1 << 24
pub type Parts = Int where 0 <= it <= all_parts

// A piece of a line, from one number of parts along it to another.
pub data Piece { line: Line, first: Parts = 0, last: Parts = all_parts }

// The place that's `parts` in `whole` of the way along a line. It needn't be a whole Point.
pub spec data Place { line: Line, parts: Int, whole: Int }

// It's no longer than `full_length`.
const full_length = 1 << 30
type Component = Int where -full_length <= it <= full_length
data Direction { east: Component, north: Component }

// Floats are rounded, so the true scale at a latitude is between these two.
pub fn scales_at(y: Int) -> (Scale, Scale) {
  scale = geo.narrowing_at(F64(y)) * F64(full_scale)
  (scale.floor().to_int_clamped(1, full_scale), scale.ceil().to_int_clamped(1, full_scale))
}

pub spec fn Piece.has(self, place: Place) -> Bool {
  place.line == @line
    and place.whole > 0
    and @first * place.whole <= place.parts * all_parts <= @last * place.whole
}

pub spec fn Place.is_within(self, distance: Int, point: Point, scale: Int) -> Bool {
  east = (@x() - point.x * @whole) * scale
  north = (@y() - point.y * @whole) * full_scale
  square(east) + square(north) <= square(distance * full_scale * @whole)
}

// The other place is `parts` in the same whole of the way along `edge`.
pub spec fn Place.is_clear_of(self, edge: Line, parts: Int, distance: Int, scale: Int) -> Bool {
  other = Place { line: edge, parts, whole: @whole }
  east = (other.x() - @x()) * scale
  north = (other.y() - @y()) * full_scale
  square(east) + square(north) >= square(distance * full_scale * @whole)
}

// These are times `whole`.
spec fn Place.x(self) -> Int { @line.from.x * @whole + (@line.to.x - @line.from.x) * @parts }
spec fn Place.y(self) -> Int { @line.from.y * @whole + (@line.to.y - @line.from.y) * @parts }

spec fn square(n: Int) -> Int { n * n }

// Says whether all of the piece is within a distance of a point.
pub fn Piece.is_within(self, distance: Distance, point: Point, scale: Scale) -> Bool {
  is_within_at(@line, @first, distance, point, scale)
    and is_within_at(@line, @last, distance, point, scale)
}

fn is_within_at(line: Line, parts: Parts, distance: Distance, point: Point, scale: Scale) -> Bool {
  claim if result {
    Place { line, parts, whole: all_parts }.is_within(distance, point, scale)
  }

  east = rounded_up((line.from.x - point.x) * all_parts + (line.to.x - line.from.x) * parts, scale)
  north =
    rounded_up((line.from.y - point.y) * all_parts + (line.to.y - line.from.y) * parts, full_scale)
  east * east + north * north <= distance * distance
}

// The exact squares wouldn't fit in an i128.
fn rounded_up(parts: Int, scale: Scale) -> i128 {
  claim 0 <= result <= 1 << 40
  claim square(parts * scale) <= square(result * (all_parts * full_scale))

  length = (i128(parts) * scale).abs()
  rounded = (length + all_parts * full_scale - 1) / (all_parts * full_scale)
  proof squares_rise(length, rounded * (all_parts * full_scale))
  rounded
}

// Says whether all of the piece is at least a distance from all of an edge. Floats only suggest the
// way to look. If they're wrong, the answer is false.
pub fn Piece.is_clear_of(self, edge: Line, distance: Distance, scale: Scale) -> Bool {
  distance == 0 or @is_short_of(edge, @way_to(edge, scale), distance, scale)
}

// Looking one way, both ends of the edge are at least a distance beyond both ends of the piece.
fn Piece.is_short_of(self, edge: Line, way: Direction, distance: Distance, scale: Scale) -> Bool {
  along = way.reach(@line.from, @line.to, scale)
  nearest = min(way.reach(@line.from, edge.from, scale), way.reach(@line.from, edge.to, scale))
  room = (nearest - i128(distance) * full_scale * full_length) * all_parts
  way.east * way.east + way.north * way.north <= full_length * full_length
    and along * @first <= room
    and along * @last <= room
}

fn Direction.reach(self, from: Point, to: Point, scale: Scale) -> i128 {
  i128(to.x - from.x) * scale * @east + i128(to.y - from.y) * full_scale * @north
}

// The shortest way between two lines that don't touch begins or ends at an end of one.
fn Piece.way_to(self, edge: Line, scale: Scale) -> Direction {
  narrowing = F64(scale) / F64(full_scale)
  along = @line.from.offset_to(@line.to, narrowing).times(1.0 / F64(all_parts))
  (first, last) = (along.times(F64(@first)), along.times(F64(@last)))
  (from, to) =
    (@line.from.offset_to(edge.from, narrowing), @line.from.offset_to(edge.to, narrowing))
  ways = [
    way_to_line(first, from, to),
    way_to_line(last, from, to),
    way_to_line(from, first, last).times(-1.0),
    way_to_line(to, first, last).times(-1.0),
  ]

  shortest = ways.min_by(way => way.length()) else panic("there are four")
  way = shortest.times(F64(full_length - 2) / shortest.length())
  Direction {
    east: way.east.to_int_clamped(-full_length, full_length),
    north: way.north.to_int_clamped(-full_length, full_length),
  }
}

fn way_to_line(place: Vector, from: Vector, to: Vector) -> Vector {
  (along, target) = (to.minus(from), place.minus(from))
  along.times(along.nearest_share(target)).minus(target)
}

// Returns a box that has every place that's within a distance of a line.
pub fn box_around(line: Line, distance: Distance, scale: Scale) -> Bounds {
  Bounds { west, east, south, north } = line.bounds()
  margin = (distance * full_scale).ceil_div(scale)
  Bounds {
    west: west - margin,
    east: east + margin,
    south: south - distance,
    north: north + distance,
  }
}
