// Whether land and the offing leave any way between the ends of a passage, whatever the weather.
//
// The sea is cut into cells. One is only shut if a boat may be nowhere in it, so every real way is
// also a way through cells that aren't. Where the likeliest of those goes through cells that are in
// doubt, they're halved, until there's no way left or there's one with no doubt in it. So the cells
// are only small where that decides the answer.

import ./audit { arrival_miles }
import ./geo { Bounds, Line, Point, Vector }
import ./voyage { Voyage, Zone }

// A cell gets the benefit of the doubt once it reaches no further from its middle than this share
// of its offing, or than `finest_miles`.
const finest_share = 0.005
const finest_miles = 0.0004

// Each distance in the rule is let off this many miles, which is more than the audit lets off.
const slack = 0.0006

const cells_per_watch = 64

type Water = open | in_doubt | shut

// Cells that touch are neighbors, unless one of them is shut.
type Cell { area: Bounds, water: Water, has_berth: Bool, neighbors: List<Int> = [] }

// A boat that gets to one of the `berths` has arrived.
type Survey { voyage: read Voyage, berths: List<Point>, cells: List<Cell> = [] }

// Is only true if there's no way. It may be false of one that's only just shut. `watch` is called
// as the work goes on, and stops it by failing.
pub fn is_shut<E>(voyage: Voyage, watch: fn() fails E) -> Bool fails E {
  var survey = Survey { voyage, berths: berths(voyage) }
  for area in voyage.sea.areas() { survey.add(area, survey.indexes()) }

  loop {
    doubts = survey.doubts_on_likeliest_ways() else return true
    if doubts.is_empty() { return false }
    for count, cell in doubts {
      if count % cells_per_watch == 0 { watch() }
      survey.halve(cell)
    }
  }
}

// A boat can arrive from outside a gap that it can't go through, if it sees the destination by it.
fn berths(voyage: Voyage) -> List<Point> {
  (chart, goal) = (voyage.sea.chart, voyage.destination.point)
  var points: List<Point> = [goal]
  for bearing in 0..360 {
    for fifths in 1..=5 {
      way = Vector.toward(F64(bearing)).times(arrival_miles * F64(fifths) / 5.0)
      point = goal.moved(way, goal.narrowing()) else panic("a forecast is far from the poles")
      if not chart.is_clear(Line { from: goal, to: point }, 0.0, 1.0) { break }
      points.push(chart.own_point(point))
    }
  }

  points
}

fn Survey.indexes(self) -> List<Int> { List.filled_by(@cells.size, index => index) }

// Adds a cell, and joins it to those of some others that it touches.
fn Survey.add(edit self, area: Bounds, others: [Int]) {
  water = water_in(@voyage, area)
  has_berth = @berths.any(berth => area.overlaps(berth.bounds()))
  var cell = Cell { area, water, has_berth }
  index = @cells.size
  for other in others {
    if water is :shut or @cells[other].water is :shut { continue }
    if not @voyage.sea.chart.adjoin(area, @cells[other].area) { continue }
    cell.neighbors.push(other)
    @cells[other].neighbors.push(index)
  }

  @cells.push(cell)
}

// The cell stays in the list, so that the others keep their indexes, but no way goes through it.
fn Survey.halve(edit self, index: Int) {
  @cells[index].water = :shut
  neighbors = replace(edit @cells[index].neighbors, [])
  for other in neighbors {
    @cells[other].neighbors.retain(neighbor => neighbor != index)
  }

  area = @cells[index].area
  Point { x, y } = area.middle()
  is_wide = F64(area.east - area.west) * widest_narrowing(area, 0.0) > F64(area.north - area.south)
  (first, second) = if is_wide {
    (Bounds { ..area, east: x }, Bounds { ..area, west: x })
  } else {
    (Bounds { ..area, north: y }, Bounds { ..area, south: y })
  }

  @add(first, neighbors)
  @add(second, neighbors + [@cells.size - 1])
}

// The likeliest ways are those through the fewest cells that are in doubt. Returns all such cells
// on them, or none if there's no way.
fn Survey.doubts_on_likeliest_ways(self) -> List<Int>? {
  counts = @counts_from_start()
  berths = @indexes().filter(index => @cells[index].has_berth)
  fewest = try berths.filter_map(index => counts[index]).min()

  // This goes back from the berths, by each step that's on such a way.
  var waiting = berths.filter(index => counts[index] == fewest), doubts = List<Int>()
  var is_found = List.filled(@cells.size, false)
  while waiting.pop() is some(index) {
    if replace(edit is_found[index], true) { continue }
    cell = @cells[index]
    if cell.water is :in_doubt { doubts.push(index) }
    for other in cell.neighbors {
      if counts[other].map(count => count + cell.doubt()) == counts[index] { waiting.push(other) }
    }
  }

  doubts
}

// Returns the fewest cells in doubt on a way to each cell, or none where no way leads.
fn Survey.counts_from_start(self) -> List<Int?> {
  var counts: List<Int?> = List.filled(@cells.size, none)
  var waiting = Deque<(Int, Int)>()
  start = @voyage.start.point.bounds()
  for index, cell in @cells {
    if cell.water is not :shut and cell.area.overlaps(start) { waiting.push_back((index, 0)) }
  }

  // Each entry has the count before its own cell, and the lowest are in front.
  while waiting.pop_front() is some((index, before)) {
    if counts[index] is not none { continue }
    cell = @cells[index]
    count = before + cell.doubt()
    counts[index] = count
    for other in cell.neighbors {
      if counts[other] is not none { continue }
      if count == before {
        waiting.push_front((other, count))
      } else {
        waiting.push_back((other, count))
      }
    }
  }

  counts
}

fn Cell.doubt(self) -> Int {
  if @water is :in_doubt { 1 } else { 0 }
}

// Land is measured so that it never seems nearer than it is, and the ends so that they never seem
// further.
fn water_in(voyage: Voyage, area: Bounds) -> Water {
  (chart, middle) = (voyage.sea.chart, area.middle())
  narrowing = widest_narrowing(area, voyage.offing / 2.0)
  reach = area.reach(narrowing)
  least = voyage.offing_where(zone => miles_from(zone, area).0 - slack)
  most = voyage.offing_where(zone => miles_from(zone, area).1)

  spot = Line { from: middle, to: middle }
  if reach + slack < least and not chart.is_clear(spot, least - reach - slack, narrowing) {
    return :shut
  }

  if chart.is_clear(spot, reach, narrowing) {
    if chart.encloses(middle) { return :shut }
    if chart.is_clear(spot, most + reach, narrowing) { return :open }
  }

  if reach > max(finest_share * least, finest_miles) { :in_doubt } else { :open }
}

// Returns the narrowing at an area's side that's toward the equator, or some miles beyond that.
fn widest_narrowing(area: Bounds, miles: F64) -> F64 {
  geo.narrowing_at(max(0.0, F64(area.least_latitude()) - miles * geo.mile))
}

// Returns the least and the most that it may be from a zone's middle to a place in an area. That
// only has to be right within the zone.
fn miles_from(zone: Zone, area: Bounds) -> (F64, F64) {
  narrowing = geo.narrowing_at(F64(zone.middle.y.abs()) + zone.miles / 2.0 * geo.mile)
  miles = zone.middle.beside(area.middle()).offset_to(area.middle(), narrowing).length()
  (miles - area.reach(narrowing), miles + area.reach(narrowing))
}
