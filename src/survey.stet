// Cuts the sea into cells, by whether a boat may be in them.
//
// A cell is only shut if a boat may be nowhere in it, so every real way is also a way through cells
// that aren't. Any other can be halved, so the cells are only small where that matters.

import ./audit { arrival_miles }
import ./fairway { Zone }
import ./geo { Bounds, Line, Point, Vector }
import ./voyage { Voyage }

// A cell gets the benefit of the doubt once it reaches no further from its middle than this share
// of its offing, or than `finest_miles`.
const finest_share = 0.005
const finest_miles = 0.0004

// Each distance in the rule is let off this many miles, which is more than the audit lets off.
const slack = 0.0006

pub type Water = open | in_doubt | shut

// Cells that touch are neighbors, unless one of them is shut.
pub data Cell {
  area: Bounds,
  water: Water,
  has_berth: Bool,
  neighbors: List<Int> = [],

  // If it has been halved, it's the index of its first half. The second comes next.
  halves: Int? = none,
}

pub type Survey {
  pub readonly voyage: read Voyage,

  // A boat that gets to one of these has arrived.
  berths: List<Point>,

  // The first cells are the whole areas that are forecast.
  pub readonly cells: List<Cell> = [],
  areas: Size,
}

pub fn Survey.new(voyage: Voyage) -> Survey {
  areas = voyage.sea.areas()
  var survey = Survey { voyage, berths: berths(voyage), areas: areas.size }
  for area in areas { survey.add(area, survey.indexes()) }
  survey
}

// Returns the cells that a place is in or on the edge of, unless they're shut.
pub fn Survey.cells_at(self, place: Point) -> List<Int> {
  spot = @voyage.sea.chart.own_point(place).bounds()
  var waiting = List.filled_by(@areas, index => index), found = List<Int>()
  while waiting.pop() is some(index) {
    cell = @cells[index]
    if not cell.area.overlaps(spot) { continue }
    if cell.halves is some(first) { waiting.extend([first, first + 1]) }
    if cell.water is not :shut { found.push(index) }
  }

  found
}

// A boat can arrive from outside a gap that it can't go through, if it sees the destination by it.
fn berths(voyage: Voyage) -> List<Point> {
  (chart, goal) = (voyage.sea.chart, voyage.destination)
  var points: List<Point> = [goal]
  for bearing in 0..360 {
    for fifths in 1..=5 {
      way = Vector.toward(F64(bearing)).times(arrival_miles * F64(fifths) / 5.0)
      point = goal.moved(way, goal.narrowing()) else panic("a forecast is far from the poles")
      if not chart.is_clear(Line { from: goal, to: point }, 0.0, 1.0) { break }
      points.push(chart.own_point(point))
    }
  }

  points
}

pub fn Survey.indexes(self) -> List<Int> { List.filled_by(@cells.size, index => index) }

// Adds a cell, and joins it to those of some others that it touches.
fn Survey.add(edit self, area: Bounds, others: [Int], is_open: Bool = false) {
  water = if is_open { Water.open } else { water_in(@voyage, area) }
  has_berth = @berths.any(berth => area.overlaps(berth.bounds()))
  var cell = Cell { area, water, has_berth }
  index = @cells.size
  for other in others {
    if water is :shut or @cells[other].water is :shut { continue }
    if not @voyage.sea.chart.adjoin(area, @cells[other].area) { continue }
    cell.neighbors.push(other)
    @cells[other].neighbors.push(index)
  }

  @cells.push(cell)
}

// The cell stays in the list, so that the others keep their indexes, but no way goes through it.
pub fn Survey.halve(edit self, index: Int) {
  is_open = replace(edit @cells[index].water, :shut) is :open
  @cells[index].halves = @cells.size
  neighbors = replace(edit @cells[index].neighbors, [])
  for other in neighbors {
    @cells[other].neighbors.retain(neighbor => neighbor != index)
  }

  area = @cells[index].area
  Point { x, y } = area.middle()
  is_wide = F64(area.east - area.west) * widest_narrowing(area, 0.0) > F64(area.north - area.south)
  (first, second) = if is_wide {
    (Bounds { ..area, east: x }, Bounds { ..area, west: x })
  } else {
    (Bounds { ..area, north: y }, Bounds { ..area, south: y })
  }

  @add(first, neighbors, is_open)
  @add(second, neighbors + [@cells.size - 1], is_open)
}

// Land is measured so that it never seems nearer than it is, and the ends so that they never seem
// further.
fn water_in(voyage: Voyage, area: Bounds) -> Water {
  (chart, middle) = (voyage.sea.chart, area.middle())
  narrowing = widest_narrowing(area, voyage.fairway.offing / 2.0)
  reach = area.reach(narrowing)
  least = voyage.fairway.offing_where(zone => miles_from(zone, area).0 - slack)
  most = voyage.fairway.offing_where(zone => miles_from(zone, area).1)

  spot = Line { from: middle, to: middle }
  if reach + slack < least and not chart.is_clear(spot, least - reach - slack, narrowing) {
    return :shut
  }

  if chart.is_clear(spot, reach, narrowing) {
    if chart.encloses(middle) { return :shut }
    if chart.is_clear(spot, most + reach, narrowing) { return :open }
  }

  if reach > max(finest_share * least, finest_miles) { :in_doubt } else { :open }
}

// Returns the narrowing at an area's side that's toward the equator, or some miles beyond that.
fn widest_narrowing(area: Bounds, miles: F64) -> F64 {
  geo.narrowing_at(max(0.0, F64(area.least_latitude()) - miles * geo.mile))
}

// Returns the least and the most that it may be from a zone's middle to a place in an area. That
// only has to be right within the zone.
fn miles_from(zone: Zone, area: Bounds) -> (F64, F64) {
  narrowing = geo.narrowing_at(F64(zone.middle.y.abs()) + zone.miles / 2.0 * geo.mile)
  miles = zone.middle.beside(area.middle()).offset_to(area.middle(), narrowing).length()
  (miles - area.reach(narrowing), miles + area.reach(narrowing))
}
