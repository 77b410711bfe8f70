// A forecast of wind or current, which can be read at any time and place that it covers.

import ./axis { Axis, Spot }
import ./circle
import ./geo { Bounds, Point, Vector }

// Knots toward the east and the north. A west wind has a positive `east`, as in GRIB.
pub data Flow { east: F32, north: F32 }

// A forecast on an even grid, with at least two rows, columns and frames. The edges are in degrees,
// and the times of the first and last frames are in seconds since 1970. If the last column lies on
// the first, or one spacing short of it, the grid goes round the globe and has no east or west
// edge.
pub data Grid {
  south: F64,
  north: F64,
  west: F64,
  east: F64,
  start: Int,
  end: Int,
  rows: Int,
  columns: Int,
  frames: Int,

  // Frame by frame, then row by row from the south, and then column by column from the west.
  flows: List<Flow>,
}

pub type GridFault =
  // The edges are out of order or beyond 85 degrees of latitude, or there's only one row or column.
  | bad_area
  // The times are out of order or not from 1970 to 9999, or there's only one frame.
  | bad_times
  // The number of flows isn't rows * columns * frames.
  | wrong_size
  // The flow at this index is over 300 knots or isn't a number, as missing data often is.
  | bad_flow(Int)

// Nearer the poles, a few minutes on one heading is no longer a straight line on the chart.
const max_latitude = 85

const max_knots = 300.0

// The last second of the year 9999.
pub const max_time = 253_402_300_799

pub type Field {
  pub readonly time: Axis,
  pub readonly y: Axis,
  pub readonly x: Axis,

  // It goes round the globe.
  pub readonly is_round: Bool,
  pub readonly flows: List<Flow>,
}

pub fn Field.new(grid: Grid) -> Field fails GridFault {
  (x, y) = area_axes(grid) else fail :bad_area
  if not 0 <= grid.start < grid.end <= max_time { fail :bad_times }
  time = Axis.new(grid.start, grid.end - grid.start, grid.frames) else fail :bad_times
  if grid.flows.size != time.nodes() * y.nodes() * x.nodes() { fail :wrong_size }
  if grid.flows.find_where(flow => not flow.is_possible()) is some(index) { fail :bad_flow(index) }

  // Where the last column lies on the first, the first one's values count.
  var flows = grid.flows
  if circle.is_short_by(0, x) {
    for first in 0..flows.size by x.nodes() { flows[first + x.gaps] = flows[first] }
  }

  Field { time, y, x, is_round: goes_round(x), flows }
}

fn goes_round(columns: Axis) -> Bool {
  circle.is_short_by(0, columns) or circle.is_short_by(1, columns)
}

fn area_axes(grid: Grid) -> (Axis, Axis)? {
  west = try geo.to_millionths(grid.west, 360)
  east = try geo.to_millionths(grid.east, 721)
  south = try geo.to_millionths(grid.south, max_latitude)
  north = try geo.to_millionths(grid.north, max_latitude)

  // A grid from 170 to -170, or from 350 to 10, runs east across the place where longitudes
  // restart.
  width = if east < west { east - west + geo.full_circle } else { east - west }
  x = try Axis.new(west, width, grid.columns)

  // Going round the globe may take the last column past 360 degrees, and rounding past the first.
  if (east.abs() > geo.full_circle or width > geo.full_circle) and not goes_round(x) { return none }
  (Axis { ..x, span: min(x.span, geo.full_circle) }, try Axis.new(south, north - south, grid.rows))
}

pub fn Flow.vector(self) -> Vector { Vector { east: @east, north: @north } }

fn Flow.is_possible(self) -> Bool { @vector().length() <= max_knots }

pub fn Field.index(self, frame: Int, row: Int, column: Int) -> Int {
  (frame * @y.nodes() + row) * @x.nodes() + column
}

pub fn Field.covers(self, time: Int, point: Point) -> Bool {
  @time.covers(time) and @covers_place(point)
}

pub fn Field.covers_place(self, point: Point) -> Bool {
  // The wind and the current may write their longitudes in different ways.
  @y.covers(point.y) and (@is_round or @x.covers(circle.own_longitude(@x, point.x)))
}

// Returns its east edge, or where it comes round to its first column again.
pub fn Field.east(self) -> Int {
  if @is_round { @x.first + geo.full_circle } else { @x.last() }
}

pub fn Field.area(self) -> Bounds {
  Bounds { west: @x.first, east: @east(), south: @y.first, north: @y.last() }
}

// Returns how many rows or columns a move of some miles goes across, whichever is more.
pub fn Field.cells_across(self, offset: Vector, narrowing: F64) -> F64 {
  max(offset.north.abs() / @y.spacing(), offset.east.abs() / narrowing / @x.spacing()) * geo.mile
}

// Interpolates linearly in time and space. Returns none where the forecast says nothing.
pub fn Field.flow_at(self, time: Int, point: Point) -> Vector? {
  if not @covers(time, point) { return none }

  x = circle.own_longitude(@x, point.x)
  if @x.covers(x) { return @interpolate(time, point.y, @x, x, node => node) }
  @interpolate(time, point.y, circle.join(@x), x - @x.last(), node => circle.beside_join(@x, node))
}

// `column` says which column is at a node of `across`.
inline fn Field.interpolate(
  self,
  time: Int,
  y: Int,
  across: Axis,
  x: Int,
  column: fn(Int) -> Int,
) -> Vector {
  (frame, row, spot) = (@time.spot(time), @y.spot(y), across.spot(x))
  mix(@time, frame, f => {
    mix(@y, row, r => mix(across, spot, node => @flows[@index(f, r, column(node))].vector()))
  })
}

inline fn mix(axis: Axis, spot: Spot, flow: fn(Int) -> Vector) -> Vector {
  before = flow(spot.node)
  before.plus(flow(spot.node + 1).minus(before).times(F64(spot.part) / F64(axis.span)))
}
