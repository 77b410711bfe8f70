// What's tested at the two ends of a piece holds at every place between them.

part of clearance

pub proof fn is_within_all_along(
  piece: Piece,
  place: Place,
  distance: Distance,
  point: Point,
  scale: Scale,
) {
  require piece.has(place)

  claim if piece.is_within(distance, point, scale) { place.is_within(distance, point, scale) }

  if piece.is_within(distance, point, scale) {
    spec (line, whole) = (piece.line, place.whole)
    scales_up(Place { line, parts: piece.first, whole: all_parts }, whole, distance, point, scale)
    scales_up(Place { line, parts: piece.last, whole: all_parts }, whole, distance, point, scale)
    scales_up(place, all_parts, distance, point, scale)
    a_circle_has_no_dents(
      line,
      piece.first * whole,
      place.parts * all_parts,
      piece.last * whole,
      all_parts * whole,
      distance,
      point,
      scale,
    )
  }
}

proof fn scales_up(place: Place, factor: Int, distance: Int, point: Point, scale: Int) {
  require factor > 0

  spec finer = Place { ..place, parts: place.parts * factor, whole: place.whole * factor }

  claim finer.is_within(distance, point, scale) == place.is_within(distance, point, scale)

  spec east = (place.x() - point.x * place.whole) * scale
  spec north = (place.y() - point.y * place.whole) * full_scale
  prove (finer.x() - point.x * finer.whole) * scale == east * factor
  squares_scale_up(east, north, distance * full_scale * place.whole, factor)
}

proof fn squares_scale_up(x: Int, y: Int, radius: Int, factor: Int) {
  require factor > 0

  claim (square(x * factor) + square(y * factor) <= square(radius * factor))
    == (square(x) + square(y) <= square(radius))
}

proof fn keeps_order(a: Int, b: Int, factor: Int) {
  claim if factor > 0 { (a * factor <= b * factor) == (a <= b) }
  claim if factor >= 0 and a <= b { a * factor <= b * factor }
}

proof fn a_circle_has_no_dents(
  line: Line,
  first: Int,
  parts: Int,
  last: Int,
  whole: Int,
  distance: Int,
  point: Point,
  scale: Int,
) {
  require first <= parts <= last
  require Place { line, parts: first, whole }.is_within(distance, point, scale)
  require Place { line, parts: last, whole }.is_within(distance, point, scale)

  claim Place { line, parts, whole }.is_within(distance, point, scale)

  is_furthest_at_an_end(
    (line.from.x - point.x) * whole * scale,
    (line.from.y - point.y) * whole * full_scale,
    (line.to.x - line.from.x) * scale,
    (line.to.y - line.from.y) * full_scale,
    first,
    parts,
    last,
  )
}

proof fn is_furthest_at_an_end(
  x: Int,
  y: Int,
  east: Int,
  north: Int,
  first: Int,
  at: Int,
  last: Int,
) {
  require first <= at <= last

  claim square(x + east * at) + square(y + north * at) <= max(
    square(x + east * first) + square(y + north * first),
    square(x + east * last) + square(y + north * last),
  )

  spec (speed, away) = (square(east) + square(north), 2 * (x * east + y * north))
  keeps_order(0, away + speed * (at + last), last - at)
  keeps_order(away + speed * (first + at), 0, at - first)
}

pub proof fn is_clear_all_along(
  piece: Piece,
  place: Place,
  edge: Line,
  parts: Int,
  distance: Distance,
  scale: Scale,
) {
  require piece.has(place), 0 <= parts <= place.whole, piece.is_clear_of(edge, distance, scale)

  claim place.is_clear_of(edge, parts, distance, scale)

  if distance > 0 {
    is_short_all_along(piece, place, edge, parts, piece.way_to(edge, scale), distance, scale)
  }
}

proof fn is_short_all_along(
  piece: Piece,
  place: Place,
  edge: Line,
  parts: Int,
  way: Direction,
  distance: Distance,
  scale: Scale,
) {
  require piece.has(place), 0 <= parts <= place.whole, piece.is_short_of(edge, way, distance, scale)

  claim place.is_clear_of(edge, parts, distance, scale)

  spec (origin, whole) = (place.line.from, place.whole)
  spec along = way.reach(origin, place.line.to, scale)
  spec (from, to) = (way.reach(origin, edge.from, scale), way.reach(origin, edge.to, scale))
  spec other = Place { line: edge, parts, whole }
  spec (east, north) = ((other.x() - place.x()) * scale, (other.y() - place.y()) * full_scale)
  stays_short(
    along,
    min(from, to) - distance * full_scale * full_length,
    piece.first,
    piece.last,
    place.parts,
    whole,
  )
  keeps_order(min(from, to), from, whole - parts)

  // Looking that way, the gap between the places is a mix of the gaps between the ends.
  prove east * way.east + north * way.north
    == from * (whole - parts) + to * parts - along * place.parts
  is_no_shorter_than_its_shadow(east, north, way.east, way.north, distance * full_scale * whole)
}

proof fn stays_short(along: Int, room: Int, first: Int, last: Int, parts: Int, whole: Int) {
  require whole > 0, first * whole <= parts * all_parts <= last * whole
  require along * first <= room * all_parts, along * last <= room * all_parts

  claim along * parts <= room * whole

  keeps_order(along * first, room * all_parts, whole)
}

// This is the Cauchy-Schwarz inequality.
proof fn is_no_shorter_than_its_shadow(x: Int, y: Int, east: Int, north: Int, distance: Int) {
  require square(east) + square(north) <= square(full_length)
  require 0 <= distance * full_length <= x * east + y * north

  claim square(x) + square(y) >= square(distance)

  spec shadow = x * east + y * north
  prove square(shadow) + square(x * north - y * east)
    == (square(east) + square(north)) * (square(x) + square(y))
  keeps_order(square(east) + square(north), square(full_length), square(x) + square(y))
  squares_rise(distance * full_length, shadow)
}

proof fn squares_rise(low: Int, high: Int) {
  claim if 0 <= low <= max(high, -high) { square(low) <= square(high) }
}

pub proof fn is_clear_outside_the_box(
  place: Place,
  edge: Line,
  parts: Int,
  distance: Distance,
  scale: Scale,
) {
  require place.whole > 0, 0 <= place.parts <= place.whole, 0 <= parts <= place.whole
  require not edge.bounds().overlaps(box_around(place.line, distance, scale))

  claim place.is_clear_of(edge, parts, distance, scale)

  spec (area, box) = (edge.bounds(), box_around(place.line, distance, scale))
  spec way = if area.west > box.east {
    Direction { east: full_length, north: 0 }
  } else if area.east < box.west {
    Direction { east: -full_length, north: 0 }
  } else {
    Direction { east: 0, north: if area.south > box.north { full_length } else { -full_length } }
  }

  keeps_order((distance * full_scale).ceil_div(scale), area.west - place.line.bounds().east, scale)
  keeps_order((distance * full_scale).ceil_div(scale), place.line.bounds().west - area.east, scale)
  keeps_order(edge.from.x, edge.to.x, scale)
  is_short_all_along(Piece { line: place.line }, place, edge, parts, way, distance, scale)
}

pub proof fn is_clear_by_less(
  place: Place,
  edge: Line,
  parts: Int,
  distance: Int,
  less: Int,
  scale: Int,
) {
  require place.whole > 0, 0 <= less <= distance, place.is_clear_of(edge, parts, distance, scale)

  claim place.is_clear_of(edge, parts, less, scale)
}
