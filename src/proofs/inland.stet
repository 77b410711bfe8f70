// A line that touches no coast can't lead from the water to the land.
//
// An edge starts or stops being north of the boat only as one of its ends is swept over. Each
// corner of an outline is the end of two sides, so those changes come in pairs.

part of chart

pub proof fn stays_on_its_side(chart: Chart, track: Line) {
  require is_in_span(track, chart.west, chart.east), misses(track, chart.edges)

  claim chart.is_inland(track.from) == chart.is_inland(track.to)

  spec edges = edges_of_coasts(chart.outlines, chart.west, chart.east)
  prove misses(track, edges)
  prove every coast: Int {
    count_north(chart.edges, coast, track.from) % 2 == count_north(chart.edges, coast, track.to) % 2
  } by {
    coasts_change_in_pairs(chart.outlines, chart.west, chart.east, track, coast)
  }
}

spec fn is_in_span(track: Line, west: Int, east: Int) -> Bool {
  is_a_span(west, east) and west <= track.from.x <= east and west <= track.to.x <= east
}

spec fn misses(track: Line, edges: [Edge]) -> Bool {
  every edge in edges { not track.touches(edge.line) }
}

// The count to the north is odd at one end of the track, and even at the other.
spec fn flips(edges: [Edge], coast: Int, track: Line) -> Bool {
  count_north(edges, coast, track.from) % 2 != count_north(edges, coast, track.to) % 2
}

// A corner on the sea's west edge may be on its east edge too.
spec fn is_swept(corner: Point, track: Line) -> Bool {
  again = geo.Longitude.of(corner.x + geo.full_circle) else return false
  track.sweeps(corner) != track.sweeps(Point { ..corner, x: again })
}

proof fn coasts_change_in_pairs(
  outlines: [List<Point>],
  west: Int,
  east: Int,
  track: Line,
  asked: Int,
) {
  require is_in_span(track, west, east), every outline in outlines { lies_east_of(outline, west) }
  require misses(track, edges_of_coasts(outlines, west, east))

  claim not flips(edges_of_coasts(outlines, west, east), asked, track)

  if outlines.last() is some(points) {
    spec coast = outlines.size - 1
    coasts_change_in_pairs(outlines[..coast], west, east, track, asked)
    sides_change_in_pairs(points, points.size, coast, west, east, track, asked)
  }
}

proof fn sides_change_in_pairs(
  points: [Point],
  count: Int,
  coast: Int,
  west: Int,
  east: Int,
  track: Line,
  asked: Int,
) {
  require is_in_span(track, west, east), lies_east_of(points, west), 0 <= count <= points.size
  require misses(track, edges_of_sides(points, count, coast, west, east))

  claim flips(edges_of_sides(points, count, coast, west, east), asked, track)
    == (asked == coast
      and count > 0
      and is_swept(points[0], track) != is_swept(points[count % points.size], track))

  if count > 0 {
    spec side = side_at(points, count - 1, coast)
    spec earlier = edges_of_sides(points, count - 1, coast, west, east)
    flips_add_up(earlier, edges_of_side(side, west, east), asked, track)
    sides_change_in_pairs(points, count - 1, coast, west, east, track, asked)
    a_side_changes_at_its_ends(side, west, east, track, asked)
    prove (count - 1) % points.size == count - 1
  }
}

proof fn a_side_changes_at_its_ends(side: Edge, west: Int, east: Int, track: Line, asked: Int) {
  require is_in_span(track, west, east), lies_east_of([side.line.from, side.line.to], west)
  require misses(track, edges_of_side(side, west, east))

  claim flips(edges_of_side(side, west, east), asked, track)
    == (asked == side.coast and is_swept(side.line.from, track) != is_swept(side.line.to, track))

  spec before = listed(side.turned(-1, west, east))
  spec here = listed(side.turned(0, west, east))
  flips_add_up(before + here, listed(side.turned(1, west, east)), asked, track)
  flips_add_up(before, here, asked, track)
  an_edge_changes_at_its_ends(side, -1, west, east, track, asked)
  an_edge_changes_at_its_ends(side, 0, west, east, track, asked)
  an_edge_changes_at_its_ends(side, 1, west, east, track, asked)
  corners_are_swept_once(side.line, west, east, track)
}

proof fn corners_are_swept_once(side: Line, west: Int, east: Int, track: Line) {
  require is_in_span(track, west, east), lies_east_of([side.from, side.to], west)

  spec (a, b, c) = (turned(side, -1), turned(side, 0), turned(side, 1))

  claim is_swept(side.from, track)
    == ((track.sweeps(a.from) != track.sweeps(b.from)) != track.sweeps(c.from))
  claim is_swept(side.to, track)
    == ((track.sweeps(a.to) != track.sweeps(b.to)) != track.sweeps(c.to))
}

proof fn an_edge_changes_at_its_ends(
  side: Edge,
  turns: Int,
  west: Int,
  east: Int,
  track: Line,
  asked: Int,
) {
  require is_in_span(track, west, east),
    lies_east_of([side.line.from, side.line.to], west),
    -1 <= turns <= 1
  require misses(track, listed(side.turned(turns, west, east)))

  spec line = turned(side.line, turns)

  claim flips(listed(side.turned(turns, west, east)), asked, track)
    == (asked == side.coast and track.sweeps(line.from) != track.sweeps(line.to))

  if side.turned(turns, west, east) is not none { geo.north_changes_only_at_ends(track, line) }
}

proof fn flips_add_up(first: [Edge], second: [Edge], coast: Int, track: Line) {
  claim flips(first + second, coast, track)
    == (flips(first, coast, track) != flips(second, coast, track))
  claim if misses(track, first + second) { misses(track, first) and misses(track, second) }
}
