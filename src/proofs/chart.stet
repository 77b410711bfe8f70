// Which edges a chart has, and that none of the caller's is left out.

part of chart

spec fn is_a_span(west: Int, east: Int) -> Bool {
  -geo.full_circle <= west <= geo.full_circle and west <= east <= west + geo.full_circle
}

spec fn lies_east_of(points: [Point], west: Int) -> Bool {
  every point in points { west <= point.x < west + geo.full_circle }
}

spec fn edges_of_coasts(outlines: [List<Point>], west: Int, east: Int) -> [Edge] {
  points = outlines.last() else return []
  coast = outlines.size - 1
  edges_of_coasts(outlines[..coast], west, east)
    + edges_of_sides(points, points.size, coast, west, east)
}

// The edges that stand for an outline's first `count` sides.
spec fn edges_of_sides(points: [Point], count: Int, coast: Int, west: Int, east: Int) -> [Edge] {
  if not 0 < count <= points.size { return [] }
  edges_of_sides(points, count - 1, coast, west, east)
    + edges_of_side(side_at(points, count - 1, coast), west, east)
}

spec fn side_at(points: [Point], i: Int, coast: Int) -> Edge {
  require 0 <= i < points.size

  Edge { line: Line { from: points[i], to: points[(i + 1) % points.size] }, coast }
}

spec fn edges_of_side(side: Edge, west: Int, east: Int) -> [Edge] {
  listed(side.turned(-1, west, east))
    + listed(side.turned(0, west, east))
    + listed(side.turned(1, west, east))
}

spec fn listed(edge: Edge?) -> [Edge] {
  if edge is some(kept) { [kept] } else { [] }
}

// **No edge is lost.** Take two neighboring points of a coast, and join them the short way, however
// their longitudes are written. If that line comes near the sea, it's on the chart.
pub proof fn has_every_edge(chart: Chart, coast: Int, i: Int, line: Line) {
  require 0 <= coast < chart.outlines.size, 0 <= i < chart.outlines[coast].size

  spec points = chart.outlines[coast]

  require is_same_place(line.from, points[i]), is_same_place(line.to, points[(i + 1) % points.size])
  require -180 * geo.degree <= line.to.x - line.from.x < 180 * geo.degree

  spec reach = if chart.is_round() { 20 * geo.degree } else { 10 * geo.degree }

  require line.bounds().east >= chart.west - reach, line.bounds().west <= chart.east + reach

  claim chart.edges.has(Edge { line, coast })

  spec edge = Edge { line, coast }
  sides_keep_an_edge(points, points.size, i, coast, chart.west, chart.east, edge)
  coasts_keep_an_edge(chart.outlines, coast, chart.west, chart.east, edge)
}

spec fn is_same_place(a: Point, b: Point) -> Bool {
  a.y == b.y and (a.x - b.x) % geo.full_circle == 0
}

proof fn sides_keep_an_edge(
  points: [Point],
  count: Int,
  i: Int,
  coast: Int,
  west: Int,
  east: Int,
  edge: Edge,
) {
  require is_a_span(west, east), lies_east_of(points, west)
  require 0 <= i < count <= points.size,
    edges_of_side(side_at(points, i, coast), west, east).has(edge)

  claim edges_of_sides(points, count, coast, west, east).has(edge)

  if i < count - 1 {
    sides_keep_an_edge(points, count - 1, i, coast, west, east, edge)
  }
}

proof fn coasts_keep_an_edge(
  outlines: [List<Point>],
  coast: Int,
  west: Int,
  east: Int,
  edge: Edge,
) {
  require 0 <= coast < outlines.size, is_a_span(west, east)
  require every outline in outlines { lies_east_of(outline, west) }
  require edges_of_sides(outlines[coast], outlines[coast].size, coast, west, east).has(edge)

  claim edges_of_coasts(outlines, west, east).has(edge)

  if coast < outlines.size - 1 {
    coasts_keep_an_edge(outlines[..outlines.size - 1], coast, west, east, edge)
  }
}
