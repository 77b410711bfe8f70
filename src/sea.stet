// The water that a passage is planned in: its wind, its current and its coasts.

import ./chart { BadCoast, Chart, Coast }
import ./field { Field, Grid, GridFault }
import ./geo { Bounds, Point, Position, Vector }
import ./wind { Wind }

pub type SeaFault = bad_wind(GridFault) | bad_current(GridFault) | bad_coast(BadCoast)

// Planning only reads a Sea, so one can serve any number of plans and boats.
pub type Sea { pub readonly wind: Wind, pub readonly current: Field?, pub readonly chart: Chart }
  claim @chart.west == @wind.field.x.first and @chart.east == @wind.field.east()

// Where the boat is at a time, in seconds since 1970.
pub data Fix {
  time: Int,
  point: Point,

  // The miles that `point` lost to rounding. In a steady wind they'd add up, step after step.
  rest: Vector = Vector { east: 0.0, north: 0.0 },

  // An estimate of how many miles from here a boat may really be, after steering the same headings.
  doubt: F64 = 0.0,
}

// `wind` is the wind over the moving water, since that's what a boat sails by.
pub data Weather { wind: Vector, current: Vector }

// Copies the forecasts and the coasts. With no current, the water is still. Routes stay in the area
// and the times that both forecasts cover.
export fn Sea.new(wind: Grid, current: Grid?, coasts: [Coast]) -> Sea fails SeaFault {
  claim if succeeds { result.chart.is_drawn_from(coasts) }

  air = Field.new(wind) catch fault { fail SeaFault.bad_wind(fault) }
  water = current.map(grid => Field.new(grid)) catch fault { fail SeaFault.bad_current(fault) }
  chart = Chart.new(coasts, air.x.first, air.east()) catch bad { fail SeaFault.bad_coast(bad) }
  Sea { wind: Wind.new(air), current: water, chart }
}

// Returns the last second that both forecasts cover.
export fn Sea.forecast_end(self) -> Int {
  wind_end = @wind.field.time.last()
  if @current is some(current) { min(wind_end, current.time.last()) } else { wind_end }
}

// Returns the time of either forecast's next frame, when the weather may begin a new trend.
pub fn Sea.next_frame(self, time: Int) -> Int {
  next = @wind.field.time.next_node(time)
  if @current is some(current) { min(next, current.time.next_node(time)) } else { next }
}

// Returns how many cells a move of some miles goes across, in whichever forecast is finer.
pub fn Sea.cells_across(self, offset: Vector, narrowing: F64) -> F64 {
  cells = @wind.field.cells_across(offset, narrowing)
  if @current is some(current) {
    max(cells, current.cells_across(offset, narrowing))
  } else {
    cells
  }
}

// Returns none if the position isn't on the globe.
pub fn Sea.point(self, position: Position) -> Point? { position.point(@wind.field.x.first) }

// Returns a place as a boat at `from` steers for it. Where the sea has no edge, that's the short
// way.
pub fn Sea.seen_from(self, from: Point, place: Point) -> Point {
  if @wind.field.is_round { place.beside(from) } else { place }
}

pub fn Sea.covers(self, fix: Fix) -> Bool {
  if @current is some(current) and not current.covers(fix.time, fix.point) { return false }
  @wind.covers(fix.time, fix.point)
}

// Says whether the forecasts cover a fix, wherever within its doubt the boat really is.
pub fn Sea.surely_covers(self, fix: Fix, narrowing: F64) -> Bool {
  [-fix.doubt, fix.doubt].all(miles => {
    corner = fix.point.moved(Vector { east: miles, north: miles }, narrowing)
    corner is some(point) and @covers(Fix { ..fix, point })
  })
}

pub fn Sea.covers_place(self, point: Point) -> Bool {
  if @current is some(current) and not current.covers_place(point) { return false }
  @wind.field.covers_place(point)
}

// Returns the places that both forecasts cover, in the wind's longitudes. The current may reach
// into those from both sides.
pub fn Sea.areas(self) -> List<Bounds> {
  air = @wind.field.area()
  water = @current?.area() else return [air]
  [-3, -2, -1, 0, 1, 2, 3]
    .map(circles => Bounds {
      west: max(air.west, water.west + circles * geo.full_circle),
      east: min(air.east, water.east + circles * geo.full_circle),
      south: max(air.south, water.south),
      north: min(air.north, water.north),
    })
    .filter(area => area.west <= area.east and area.south <= area.north)
}

// Returns none where the forecasts say nothing.
pub fn Sea.weather(self, fix: Fix) -> Weather? {
  var current = Vector { east: 0.0, north: 0.0 }
  if @current is some(water) { current = try water.flow_at(fix.time, fix.point) }
  Weather { wind: (try @wind.field.flow_at(fix.time, fix.point)).minus(current), current }
}
