// The coastlines around a sea, indexed so that a short track can be tested against them quickly.

part proofs/chart, proofs/inland

import ./geo { Bounds, Line, Point, Position }

// The outline of a piece of land. The last point is joined to the first, and each edge goes the
// short way round the globe. Outlines may overlap. Two points make a breakwater, and one a rock.
pub data Coast { points: List<Position> }

// The indexes of a point that isn't on the globe.
pub data BadCoast { coast: Int, point: Int }

pub data Edge { line: Line, coast: Int }

// A run of the chart's edges, and the area that they lie in. A long run is split into two parts.
type Group { first: Int, end: Int, bounds: Bounds, parts: List<Group> }

pub type Chart {
  pub readonly west: Int,
  pub readonly east: Int,
  pub readonly edges: List<Edge>,
  groups: List<Group>,

  // The points of the caller's coasts.
  pub readonly outlines: ProofOnly<List<List<Point>>>,
}
  claim is_a_span(@west, @east)
  claim every outline in @outlines { lies_east_of(outline, @west) }
  claim @outlines.size <= Size.max_items()
  claim every outline in @outlines { outline.size <= Size.max_items() }
  claim is_permutation(@edges, edges_of_coasts(@outlines, @west, @east))

const edges_in_smallest_group = 8

// An audit may try each edge that's near it against thousands of lines. Even so, this many edges
// take a small part of a second.
const edges_per_watch = 4096

// More than a distance can lose to rounding.
const rounding_miles = 1e-6

// No run crosses this many degrees. It's ten minutes at over 400 knots, at 85 degrees of latitude.
const longest_run = 15 * geo.degree

// Land that's just outside the sea can still be too near a boat that's inside it. If the sea goes
// round the globe, a run can also begin inside its longitudes and end beyond them.
fn surround(west: Int, east: Int) -> Int {
  if east == west + geo.full_circle { longest_run + 5 * geo.degree } else { 10 * geo.degree }
}

// Charts the sea between two longitudes, in the same terms as those are given in.
pub fn Chart.new(coasts: [Coast], west: Int, east: Int) -> Chart fails BadCoast {
  require west.abs() <= geo.full_circle, west <= east <= west + geo.full_circle

  claim if succeeds {
    result.west == west and result.east == east and result.is_drawn_from(coasts)
  }

  var edges = List<Edge>()
  spec var outlines = List<List<Point>>()
  for coast, outline in coasts {
    points = read_points(outline, coast, west)
    add_edges(edit edges, points, coast, west, east)
    spec outlines = outlines + [points]
  }

  groups: List<Group> = if edges.is_empty() { [] } else { [make_group(edit edges, 0, edges.size)] }
  Chart { west, east, edges, groups, outlines: proof_only(outlines) }
}

pub spec fn Chart.is_drawn_from(self, coasts: [Coast]) -> Bool {
  @outlines.size == coasts.size
    and every i in 0..coasts.size { is_read_from(@outlines[i], coasts[i], @west) }
}

spec fn is_read_from(points: [Point], outline: Coast, west: Int) -> Bool {
  west.abs() <= geo.full_circle
    and points.size == outline.points.size
    and every i in 0..points.size { outline.points[i].point(west) == points[i] }
}

fn read_points(outline: Coast, coast: Int, west: Int) -> List<Point> {
  require west.abs() <= geo.full_circle

  claim if succeeds {
    is_read_from(result, outline, west) and lies_east_of(result, west)
  }

  var points = List<Point>()
  for point, position in outline.points {
    points.push(position.point(west) else fail BadCoast { coast, point })
  }

  points
}

fn add_edges(edit edges: List<Edge>, points: [Point], coast: Int, west: Int, east: Int) {
  claim edges == old edges + edges_of_sides(points, points.size, coast, west, east)

  for i, from in points {
    invariant edges == old edges + edges_of_sides(points, i, coast, west, east)

    side = Edge { line: Line { from, to: points[(i + 1) % points.size] }, coast }

    // An edge that's nearly a full circle east of the sea is really just west of it.
    if side.turned(-1, west, east) is some(edge) { edges.push(edge) }
    if side.turned(0, west, east) is some(edge) { edges.push(edge) }
    if side.turned(1, west, east) is some(edge) { edges.push(edge) }
  }
}

// Returns none if the turns put the edge far from the sea.
fn Edge.turned(self, turns: Int, west: Int, east: Int) -> Edge? {
  line = turned(@line, turns)
  reach = surround(west, east)
  if line.bounds().east < west - reach or line.bounds().west > east + reach { return none }
  Edge { ..self, line }
}

// Moves a line east by some full circles, and has it go the short way.
fn turned(line: Line, turns: Int) -> Line {
  Line { from, to } = line
  x = from.x + turns * geo.full_circle
  Line { from: Point { ..from, x }, to: Point { ..to, x: x + geo.short_way(to.x - from.x) } }
}

// Sorts a run of edges so that each part of it lies close together.
fn make_group(edit edges: [Edge], first: Int, end: Int) -> Group {
  claim is_permutation(edges, old edges)

  var bounds = edges[first].line.bounds()
  for edge in edges[first..end] { bounds = bounds.joined(edge.line.bounds()) }
  if end - first <= edges_in_smallest_group { return Group { first, end, bounds, parts: [] } }

  is_wide = bounds.east - bounds.west > bounds.north - bounds.south
  edges[first..end].sort_by_int(edge => if is_wide { edge.line.from.x } else { edge.line.from.y })
  middle = (first + end) / 2
  parts: List<Group> = [make_group(edit edges, first, middle), make_group(edit edges, middle, end)]
  Group { first, end, bounds, parts }
}

pub fn Chart.is_round(self) -> Bool { @east == @west + geo.full_circle }

// A boat's longitudes run on past the join of a round sea. This returns the same place in the
// chart's own.
pub fn Chart.own_point(self, point: Point) -> Point {
  if @is_round() { point.east_of(@west) } else { point }
}

// Returns the same run, beginning in the chart's own longitudes.
pub fn Chart.own_line(self, run: Line) -> Line {
  if not @is_round() { return run }
  from = @own_point(run.from)
  Line { from, to: Point { ..run.to, x: from.x + geo.short_way(run.to.x - run.from.x) } }
}

// Says whether the chart has all the land that's near a run, if both its ends are in the sea.
pub fn Chart.reaches(self, run: Line) -> Bool {
  not @is_round() or (run.to.x - run.from.x).abs() <= longest_run
}

// Says whether two areas in the chart's own longitudes touch, even across the join.
pub fn Chart.adjoin(self, a: Bounds, b: Bounds) -> Bool {
  is_across_join = @is_round() and min(a.west, b.west) == @west and max(a.east, b.east) == @east
  a.overlaps(b) or (is_across_join and a.south <= b.north and b.south <= a.north)
}

// Says whether a point is on a coast or inside one. It's inside if a line from it to the North Pole
// crosses that coast an odd number of times.
pub fn Chart.is_land(self, place: Point) -> Bool {
  spec spot = Line { from: @own_point(place), to: @own_point(place) }

  claim result == (@edges.any(edge => edge.line.touches(spot)) or @is_inland(place))

  point = @own_point(place)
  var crossings = Map<Int, Int>()
  for at, edge in @edges {
    invariant every coast: Int {
      (crossings.get(coast) else 0) == count_north(@edges[..at], coast, point)
    }

    if edge.line.touches(Line { from: point, to: point }) { return true }
    if edge.line.passes_north_of(point) { crossings.increment(edge.coast) }
  }

  crossings.any((_, count) => count % 2 == 1)
}

pub spec fn Chart.is_inland(self, point: Point) -> Bool {
  any coast: Int { count_north(@edges, coast, @own_point(point)) % 2 == 1 }
}

spec fn count_north(edges: [Edge], coast: Int, point: Point) -> Int {
  edges.count(edge => edge.coast == coast and edge.line.passes_north_of(point))
}

// Says whether each run passes a test with each edge that reaches into its `box`. The runs are in
// the chart's own longitudes. It's for the audits, so it doesn't use the index.
pub inline fn Chart.all_pass<E>(
  self,
  runs: [Line],
  box: pure fn(Line) -> Bounds,
  watch: fn() fails E,
  passes: pure fn(Line, Line) -> Bool,
) -> Bool fails E {
  claim if succeeds and result {
    every run in runs {
      every edge in @edges {
        not edge.line.bounds().overlaps(box(run)) or passes(run, edge.line)
      }
    }
  }

  // One box around runs on both sides of a join would go right round the globe.
  first = runs.first() else return true
  near = runs.filter(run => (run.from.x - first.from.x).abs() < geo.full_circle / 2)
  far = runs.filter(run => (run.from.x - first.from.x).abs() >= geo.full_circle / 2)
  @all_pass_together(near, box, watch, passes) and @all_pass_together(far, box, watch, passes)
}

// `watch` is called first, and then every so often.
inline fn Chart.all_pass_together<E>(
  self,
  runs: [Line],
  box: pure fn(Line) -> Bounds,
  watch: fn() fails E,
  passes: pure fn(Line, Line) -> Bool,
) -> Bool fails E {
  claim if succeeds and result {
    every run in runs {
      every edge in @edges {
        not edge.line.bounds().overlaps(box(run)) or passes(run, edge.line)
      }
    }
  }

  var area = box(runs.first() else return true)
  for at, run in runs {
    invariant every passed in runs[..at] { area.joined(box(passed)) == area }

    area = area.joined(box(run))
  }

  watch()
  var tried = 0
  for at, edge in @edges {
    invariant every passed in @edges[..at] {
      not passed.line.bounds().overlaps(area) or every run in runs { passes(run, passed.line) }
    }

    if not edge.line.bounds().overlaps(area) { continue }
    if not runs.all(run => passes(run, edge.line)) { return false }
    tried += 1
    if tried % edges_per_watch == 0 { watch() }
  }

  true
}

// Returns how many miles it is to the nearest coast, or `limit` if that's less. It's measured at
// the scale of the latitude that's `lean` miles nearer to the pole.
pub fn Chart.sea_room(self, point: Point, limit: F64, lean: F64 = 0.0) -> F64 {
  (own, narrowing) = (@own_point(point), geo.narrowing_at(F64(point.y.abs()) + lean * geo.mile))
  var room = limit
  for edge in @edges { room = min(room, edge.line.gap_to_point(own, narrowing)) }
  room
}

// Says whether a run stays more than `offing` miles from every coast.
pub fn Chart.is_clear(self, run: Line, offing: F64, narrowing: F64) -> Bool {
  track = @own_line(run)
  bounds = track.bounds().widened(offing, narrowing)
  not @reaches_into(@groups, Lane { track, offing, narrowing, bounds })
}

// It's `is_land` by the index, for a point that isn't on a coast.
pub fn Chart.encloses(self, point: Point) -> Bool {
  var crossings = Map<Int, Int>()
  @count_crossings(@groups, @own_point(point), edit crossings)
  crossings.any((_, count) => count % 2 == 1)
}

fn Chart.count_crossings(self, groups: [Group], point: Point, edit crossings: Map<Int, Int>) {
  for group in groups {
    if not group.bounds.overlaps(Bounds { ..point.bounds(), north: 90 * geo.degree }) { continue }
    @count_crossings(group.parts, point, edit crossings)
    if not group.parts.is_empty() { continue }
    for edge in @edges[group.first..group.end] {
      if edge.line.passes_north_of(point) { crossings.increment(edge.coast) }
    }
  }
}

// The water within an offing of a track.
data Lane { track: Line, offing: F64, narrowing: F64, bounds: Bounds }

fn Chart.reaches_into(self, groups: [Group], lane: Lane) -> Bool {
  groups.any(group => {
    if not lane.comes_near(group.bounds) { return false }
    if not group.parts.is_empty() { return @reaches_into(group.parts, lane) }
    @edges[group.first..group.end].any(edge => lane.meets(edge.line))
  })
}

// Tries the circle around a small area as well as its box. On a detailed chart there can be
// thousands of edges in the corners of the lane's box.
fn Lane.comes_near(self, area: Bounds) -> Bool {
  if not area.overlaps(@bounds) { return false }
  if area.north - area.south > @bounds.north - @bounds.south { return true }

  @track.gap_to_point(area.middle(), @narrowing)
    <= @offing + area.reach(@narrowing) + rounding_miles
}

fn Lane.meets(self, edge: Line) -> Bool {
  edge.bounds().overlaps(@bounds) and edge.gap_to(@track, @narrowing) <= @offing
}
