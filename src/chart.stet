// The coastlines around a sea, indexed so that a short track can be tested against them quickly.

import ./geo { Bounds, Line, Point, Position }

// The outline of a piece of land. The last point is joined to the first, and each edge goes the
// short way round the globe. Outlines may overlap. Two points make a breakwater, and one a rock.
pub data Coast { points: List<Position> }

// The indexes of a point that isn't on the globe.
pub data BadCoast { coast: Int, point: Int }

pub data Edge { line: Line, coast: Int }

// A run of the chart's edges, and the area that they lie in. A long run is split into two parts.
type Group { first: Int, end: Int, bounds: Bounds, parts: List<Group> }

pub type Chart { pub readonly edges: List<Edge>, groups: List<Group> }

const edges_in_smallest_group = 8

// Land that's just outside the sea can still be too near a boat that's inside it.
const surround = 10 * geo.degree

// Charts the sea between two longitudes, in the same terms as those are given in.
pub fn Chart.new(coasts: [Coast], west: Int, east: Int) -> Chart fails BadCoast {
  var edges = List<Edge>()
  for coast, outline in coasts {
    var points = List<Point>()
    for point, position in outline.points {
      points.push(position.point(west) else fail BadCoast { coast, point })
    }

    for i, from in points {
      to = points[(i + 1) % points.size]

      // An edge that's nearly a full circle east of the sea is really just west of it.
      for turns in -1..=1 {
        x = from.x + turns * geo.full_circle
        line = Line {
          from: Point { ..from, x },
          to: Point { ..to, x: x + geo.short_way(to.x - x) },
        }

        if line.bounds().east >= west - surround and line.bounds().west <= east + surround {
          edges.push(Edge { line, coast })
        }
      }
    }
  }

  groups: List<Group> = if edges.is_empty() { [] } else { [make_group(edit edges, 0, edges.size)] }
  Chart { edges, groups }
}

// Sorts a run of edges so that each part of it lies close together.
fn make_group(edit edges: [Edge], first: Int, end: Int) -> Group {
  var bounds = edges[first].line.bounds()
  for edge in edges[first..end] { bounds = bounds.joined(edge.line.bounds()) }
  if end - first <= edges_in_smallest_group { return Group { first, end, bounds, parts: [] } }

  is_wide = bounds.east - bounds.west > bounds.north - bounds.south
  edges[first..end].sort_by_int(edge => if is_wide { edge.line.from.x } else { edge.line.from.y })
  middle = (first + end) / 2
  parts: List<Group> = [make_group(edit edges, first, middle), make_group(edit edges, middle, end)]
  Group { first, end, bounds, parts }
}

// Says whether a point is on a coast or inside one. It's inside if a line from it to the North Pole
// crosses that coast an odd number of times.
pub fn Chart.is_land(self, point: Point) -> Bool {
  var crossings = Map<Int, Int>()
  for edge in @edges {
    line = edge.line
    if line.touches(Line { from: point, to: point }) { return true }

    runs_east = line.from.x <= point.x and point.x < line.to.x
    runs_west = line.to.x <= point.x and point.x < line.from.x
    side = line.side_of(point)
    if (runs_east and side < 0) or (runs_west and side > 0) { crossings.increment(edge.coast) }
  }

  crossings.any((_, count) => count % 2 == 1)
}

// Returns how many miles it is to the nearest coast, or `limit` if that's less.
pub fn Chart.sea_room(self, point: Point, limit: F64) -> F64 {
  narrowing = point.narrowing()
  var room = limit
  for edge in @edges { room = min(room, edge.line.gap_to_point(point, narrowing)) }
  room
}

// Says whether a track stays more than `offing` miles from every coast.
pub fn Chart.is_clear(self, track: Line, offing: F64, narrowing: F64) -> Bool {
  near = track.bounds().widened(offing, narrowing)
  not @any_edge(@groups, near, edge => edge.gap_to(track, narrowing) <= offing)
}

fn Chart.any_edge(self, groups: [Group], near: Bounds, test: fn(Line) -> Bool) -> Bool {
  for group in groups {
    if not group.bounds.overlaps(near) { continue }
    if @any_edge(group.parts, near, test) { return true }
    if not group.parts.is_empty() { continue }
    for edge in @edges[group.first..group.end] {
      if edge.line.bounds().overlaps(near) and test(edge.line) { return true }
    }
  }

  false
}
