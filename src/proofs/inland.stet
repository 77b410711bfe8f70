// A line that touches no coast can't lead from the water to the land.
//
// An edge starts or stops being north of the boat only as one of its ends is swept over. Each
// corner of an outline is the end of two sides, so those changes come in pairs.

part of chart

pub proof fn stays_on_its_side(chart: Chart, run: Line) {
  require chart.reaches(run), chart.is_round() or is_in_span(run, chart.west, chart.east)
  require misses(chart.own_line(run), chart.edges)

  claim chart.is_inland(run.from) == chart.is_inland(run.to)

  spec (track, end) = (chart.own_line(run), chart.own_point(run.to))
  spec edges = edges_of_coasts(chart.outlines, chart.west, chart.east)
  prove misses(track, edges)
  prove every coast: Int {
    count_north(chart.edges, coast, track.from) % 2 == count_north(chart.edges, coast, track.to) % 2
  } by {
    coasts_change_in_pairs(chart.outlines, chart.west, chart.east, track, coast)
  }

  // A run that crosses the join ends a full circle from the chart's own point for that place.
  prove every coast: Int {
    count_north(chart.edges, coast, track.to) == count_north(chart.edges, coast, end)
  } by {
    if track.to.x < end.x {
      coasts_repeat(chart.outlines, chart.west, track.to, end, coast)
    }

    if end.x < track.to.x {
      coasts_repeat(chart.outlines, chart.west, end, track.to, coast)
    }
  }
}

spec fn is_in_span(track: Line, west: Int, east: Int) -> Bool {
  beyond = if east == west + geo.full_circle { longest_run } else { 0 }
  is_a_span(west, east)
    and west <= track.from.x <= east
    and west - beyond <= track.to.x <= east + beyond
}

spec fn misses(track: Line, edges: [Edge]) -> Bool {
  every edge in edges { not track.touches(edge.line) }
}

// The count to the north is odd at one end of the track, and even at the other.
spec fn flips(edges: [Edge], coast: Int, track: Line) -> Bool {
  count_north(edges, coast, track.from) % 2 != count_north(edges, coast, track.to) % 2
}

// A corner that's near the sea's west edge may be near its east edge too.
spec fn is_swept(corner: Point, track: Line) -> Bool {
  before = geo.Longitude.of(corner.x - geo.full_circle) else return false
  after = geo.Longitude.of(corner.x + geo.full_circle) else return false
  (track.sweeps(Point { ..corner, x: before }) != track.sweeps(corner))
    != track.sweeps(Point { ..corner, x: after })
}

proof fn coasts_change_in_pairs(
  outlines: [List<Point>],
  west: Int,
  east: Int,
  track: Line,
  asked: Int,
) {
  require is_in_span(track, west, east), every outline in outlines { lies_east_of(outline, west) }
  require misses(track, edges_of_coasts(outlines, west, east))

  claim not flips(edges_of_coasts(outlines, west, east), asked, track)

  if outlines.last() is some(points) {
    spec coast = outlines.size - 1
    coasts_change_in_pairs(outlines[..coast], west, east, track, asked)
    sides_change_in_pairs(points, points.size, coast, west, east, track, asked)
  }
}

proof fn sides_change_in_pairs(
  points: [Point],
  count: Int,
  coast: Int,
  west: Int,
  east: Int,
  track: Line,
  asked: Int,
) {
  require is_in_span(track, west, east), lies_east_of(points, west), 0 <= count <= points.size
  require misses(track, edges_of_sides(points, count, coast, west, east))

  claim flips(edges_of_sides(points, count, coast, west, east), asked, track)
    == (asked == coast
      and count > 0
      and is_swept(points[0], track) != is_swept(points[count % points.size], track))

  if count > 0 {
    spec side = side_at(points, count - 1, coast)
    spec earlier = edges_of_sides(points, count - 1, coast, west, east)
    flips_add_up(earlier, edges_of_side(side, west, east), asked, track)
    sides_change_in_pairs(points, count - 1, coast, west, east, track, asked)
    a_side_changes_at_its_ends(side, west, east, track, asked)
    prove (count - 1) % points.size == count - 1
  }
}

proof fn a_side_changes_at_its_ends(side: Edge, west: Int, east: Int, track: Line, asked: Int) {
  require is_in_span(track, west, east), lies_east_of([side.line.from, side.line.to], west)
  require misses(track, edges_of_side(side, west, east))

  claim flips(edges_of_side(side, west, east), asked, track)
    == (asked == side.coast and is_swept(side.line.from, track) != is_swept(side.line.to, track))

  spec before = listed(side.turned(-1, west, east))
  spec here = listed(side.turned(0, west, east))
  flips_add_up(before + here, listed(side.turned(1, west, east)), asked, track)
  flips_add_up(before, here, asked, track)
  an_edge_changes_at_its_ends(side, -1, west, east, track, asked)
  an_edge_changes_at_its_ends(side, 0, west, east, track, asked)
  an_edge_changes_at_its_ends(side, 1, west, east, track, asked)
  corners_are_swept_once(side.line, west, east, track)
}

proof fn corners_are_swept_once(side: Line, west: Int, east: Int, track: Line) {
  require is_in_span(track, west, east), lies_east_of([side.from, side.to], west)

  spec (a, b, c) = (turned(side, -1), turned(side, 0), turned(side, 1))

  claim is_swept(side.from, track)
    == ((track.sweeps(a.from) != track.sweeps(b.from)) != track.sweeps(c.from))
  claim is_swept(side.to, track)
    == ((track.sweeps(a.to) != track.sweeps(b.to)) != track.sweeps(c.to))
}

proof fn an_edge_changes_at_its_ends(
  side: Edge,
  turns: Int,
  west: Int,
  east: Int,
  track: Line,
  asked: Int,
) {
  require is_in_span(track, west, east),
    lies_east_of([side.line.from, side.line.to], west),
    -1 <= turns <= 1
  require misses(track, listed(side.turned(turns, west, east)))

  spec line = turned(side.line, turns)

  claim flips(listed(side.turned(turns, west, east)), asked, track)
    == (asked == side.coast and track.sweeps(line.from) != track.sweeps(line.to))

  if side.turned(turns, west, east) is not none { geo.north_changes_only_at_ends(track, line) }
}

proof fn flips_add_up(first: [Edge], second: [Edge], coast: Int, track: Line) {
  claim flips(first + second, coast, track)
    == (flips(first, coast, track) != flips(second, coast, track))
  claim if misses(track, first + second) { misses(track, first) and misses(track, second) }
}

// They're one place, seen from each side of a round chart's join.
spec fn are_across_join(left: Point, right: Point, west: Int) -> Bool {
  is_a_span(west, west + geo.full_circle)
    and west - longest_run <= left.x <= west + longest_run
    and right.x == left.x + geo.full_circle
    and right.y == left.y
}

spec fn count_alike(edges: [Edge], coast: Int, left: Point, right: Point) -> Bool {
  count_north(edges, coast, left) == count_north(edges, coast, right)
}

proof fn coasts_repeat(outlines: [List<Point>], west: Int, left: Point, right: Point, asked: Int) {
  require are_across_join(left, right, west),
    every outline in outlines { lies_east_of(outline, west) }

  claim count_alike(edges_of_coasts(outlines, west, west + geo.full_circle), asked, left, right)

  if outlines.last() is some(points) {
    spec coast = outlines.size - 1
    coasts_repeat(outlines[..coast], west, left, right, asked)
    sides_repeat(points, points.size, coast, west, left, right, asked)
  }
}

proof fn sides_repeat(
  points: [Point],
  count: Int,
  coast: Int,
  west: Int,
  left: Point,
  right: Point,
  asked: Int,
) {
  require are_across_join(left, right, west), lies_east_of(points, west), 0 <= count <= points.size

  claim count_alike(
    edges_of_sides(points, count, coast, west, west + geo.full_circle),
    asked,
    left,
    right,
  )

  if count > 0 {
    sides_repeat(points, count - 1, coast, west, left, right, asked)
    a_side_repeats(side_at(points, count - 1, coast), west, left, right, asked)
  }
}

proof fn a_side_repeats(side: Edge, west: Int, left: Point, right: Point, asked: Int) {
  require are_across_join(left, right, west), lies_east_of([side.line.from, side.line.to], west)

  claim count_alike(edges_of_side(side, west, west + geo.full_circle), asked, left, right)

  spec (a, b, c) = (turned(side.line, -1), turned(side.line, 0), turned(side.line, 1))
  prove a.passes_north_of(left) == b.passes_north_of(right)
  prove b.passes_north_of(left) == c.passes_north_of(right)
  prove not c.passes_north_of(left) and not a.passes_north_of(right)
}
