// How strong the wind is, for the skipper's limit.
//
// Strength is interpolated from the speeds at the grid's nodes, and not from their vectors. Between
// a gale from the south and one from the north the vectors cancel, and would show a calm.

import ./axis { Coordinate }
import ./circle
import ./field { Field }
import ./geo { Bounds, Point }

// Hundredths of a knot.
pub type Strength = u16

// An area, from one time to another.
pub data Window { start: Int, end: Int, area: Bounds }

pub type Wind { pub readonly field: Field, strengths: List<Strength> }
  where strengths.size == field.time.nodes() * field.y.nodes() * field.x.nodes()

pub fn Wind.new(take field: Field) -> Wind {
  strengths = field.flows.map(flow => {
    // A speed such as 20 knots is a hair over 20 once it has been split into two F32s.
    hundredths = (flow.vector().length() * 100.0 - 0.01).ceil()
    u16(hundredths.to_int(0, 65_535) else panic("a Field has no impossible flows"))
  })

  Wind { field, strengths }
}

pub fn knots(strength: Strength) -> F64 { F64(strength) / 100.0 }

// Returns the strength that's no more than a limit, or none if that's negative or isn't a number.
pub fn at_most(limit: F64) -> Strength? {
  claim if result is some(strength) { knots(strength) <= limit + 1e-9 }

  // No forecast has more wind than a Strength can hold, so any higher limit means the same.
  if limit >= 0.0 {
    u16((limit * 100.0 + 1e-9).floor().to_int_clamped(0, 65_535))
  } else {
    none
  }
}

pub fn Wind.covers(self, time: Int, point: Point) -> Bool {
  @field.time.covers(time) and @field.y.covers(point.y) and @covers_longitude(point.x)
}

fn Wind.covers_longitude(self, x: Int) -> Bool {
  Coordinate.of(x) is not none and (@field.is_round or @field.x.covers(x))
}

pub fn Wind.covers_all(self, window: Window) -> Bool {
  @field.time.covers(window.start) and @field.time.covers(window.end) and @covers_area(window.area)
}

fn Wind.covers_area(self, area: Bounds) -> Bool {
  @covers_longitude(area.west)
    and @covers_longitude(area.east)
    and @field.y.covers(area.south)
    and @field.y.covers(area.north)
}

pub fn Wind.strength_at(self, time: Int, point: Point) -> Strength {
  require @covers(time, point)

  @field.time.blend(time, frame => @in_frame(frame, point))
}

fn Wind.in_frame(self, frame: Int, point: Point) -> Strength {
  require @field.time.has_node(frame), @field.y.covers(point.y)

  claim never panics

  @field.y.blend(point.y, row => @in_row(frame, row, point.x))
}

fn Wind.in_row(self, frame: Int, row: Int, x: Coordinate) -> Strength {
  require @field.time.has_node(frame), @field.y.has_node(row)

  claim never panics

  (columns, own) = (@field.x, circle.own_longitude(@field.x, x))
  if columns.covers(own) {
    return columns.blend(own, column => @at_node(frame, row, column))
  }

  circle.join(columns).blend(own - columns.last(), node => @beside_join(frame, row, node))
}

fn Wind.beside_join(self, frame: Int, row: Int, node: Int) -> Strength {
  require @field.time.has_node(frame), @field.y.has_node(row)

  claim never panics

  @at_node(frame, row, circle.beside_join(@field.x, node))
}

fn Wind.at_node(self, frame: Int, row: Int, column: Int) -> Strength {
  require @field.time.has_node(frame), @field.y.has_node(row), @field.x.has_node(column)

  claim never panics

  @strengths[@field.index(frame, row, column)]
}

// Returns a strength that the wind doesn't pass at any time or place in the window.
pub fn Wind.peak(self, window: Window) -> Strength {
  require @covers_all(window)

  @field.time.peak(window.start, window.end, frame => @frame_peak(frame, window.area))
}

fn Wind.frame_peak(self, frame: Int, area: Bounds) -> Strength {
  require @field.time.has_node(frame), @covers_area(area)

  claim never panics

  @field.y.peak(area.south, area.north, row => @row_peak(frame, row, area))
}

fn Wind.row_peak(self, frame: Int, row: Int, area: Bounds) -> Strength {
  require @field.time.has_node(frame), @field.y.has_node(row), @covers_area(area)

  claim never panics
  claim every x in area.west..area.east + 1 { @in_row(frame, row, x) <= result }

  var most: Strength = 0, west = area.west
  while west <= area.east {
    invariant area.west <= west

    // The pieces so far leave no longitude out.
    invariant every x in area.west..min(west, area.east + 1) { @in_row(frame, row, x) <= most }

    east = min(area.east, circle.end_of_piece(@field.x, west))
    most = max(most, @piece_peak(frame, row, west, east))
    west = east + 1
  }

  most
}

// The longitudes are all among the columns, or all in the join.
fn Wind.piece_peak(self, frame: Int, row: Int, west: Coordinate, east: Coordinate) -> Strength {
  require @field.time.has_node(frame), @field.y.has_node(row)
  require west <= east <= circle.end_of_piece(@field.x, west)

  claim never panics
  claim every x in west..east + 1 { @in_row(frame, row, x) <= result }

  (columns, low) = (@field.x, circle.own_longitude(@field.x, west))
  high = low + east - west
  prove every x in west..east + 1 { circle.own_longitude(columns, x) == low + x - west }
  if columns.covers(low) {
    return columns.peak(low, high, column => @at_node(frame, row, column))
  }

  last = columns.last()
  circle.join(columns).peak(low - last, high - last, node => @beside_join(frame, row, node))
}

// Says whether `peak` is within a limit. It usually only has to look at the nodes around the
// window.
pub fn Wind.is_within(self, window: Window, limit: Strength) -> Bool {
  require @covers_all(window)

  (time, y, x, area) = (@field.time, @field.y, @field.x, window.area)
  (south, north) = (y.spot(area.south).node, y.spot(area.north).node + 1)
  left = circle.own_longitude(x, area.west)
  right = left + area.east - area.west
  if not x.covers(right) { return @peak(window) <= limit }

  (west, east) = (x.spot(left).node, x.spot(right).node + 1)
  for frame in time.spot(window.start).node..=time.spot(window.end).node + 1 {
    for row in south..=north {
      for column in west..=east {
        if @strengths[@field.index(frame, row, column)] > limit { return @peak(window) <= limit }
      }
    }
  }

  true
}

pub fn Window.holds(self, time: Int, point: Point) -> Bool {
  @start <= time <= @end
    and @area.west <= point.x <= @area.east
    and @area.south <= point.y <= @area.north
}

// No gust hides inside a window, whatever nodes and frames lie between its edges.
pub proof fn peak_misses_nothing(wind: Wind, window: Window, time: Int, point: Point) {
  require wind.covers_all(window), window.holds(time, point)

  claim if wind.strength_at(time, point) returns strength and wind.peak(window) returns peak {
    strength <= peak
  }

  // It holds in the frames on each side of the time.
  spec spot = wind.field.time.spot(time)
  frame_peak_misses_nothing(wind, window, time, point, spot.node)
  frame_peak_misses_nothing(wind, window, time, point, spot.node + 1)

  // So it holds for any mix of those.
  axis.mix_rises_with_its_values(
    wind.in_frame(spot.node, point),
    wind.in_frame(spot.node + 1, point),
    wind.frame_peak(spot.node, window.area),
    wind.frame_peak(spot.node + 1, window.area),
    spot.part,
    wind.field.time.span,
  )
}

proof fn frame_peak_misses_nothing(
  wind: Wind,
  window: Window,
  time: Int,
  point: Point,
  frame: Int,
) {
  require wind.covers_all(window), window.holds(time, point), 0 <= frame <= wind.field.time.gaps

  claim wind.in_frame(frame, point) <= wind.frame_peak(frame, window.area)

  spec spot = wind.field.y.spot(point.y)
  axis.mix_rises_with_its_values(
    wind.in_row(frame, spot.node, point.x),
    wind.in_row(frame, spot.node + 1, point.x),
    wind.row_peak(frame, spot.node, window.area),
    wind.row_peak(frame, spot.node + 1, window.area),
    spot.part,
    wind.field.y.span,
  )
}
