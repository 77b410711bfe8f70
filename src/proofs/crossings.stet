// How the edges to the north of a boat can change, as it sails a line that touches none of them.

part of geo

// The way north from the boat sweeps over this point, as the boat sails the line.
pub spec fn Line.sweeps(self, point: Point) -> Bool {
  (@from.x < point.x <= @to.x and @side_of(point) > 0)
    or (@to.x < point.x <= @from.x and @side_of(point) < 0)
}

// An edge only starts or stops being to the north when one of its ends is swept over.
pub proof fn north_changes_only_at_ends(track: Line, edge: Line) {
  require not track.touches(edge)

  claim (edge.passes_north_of(track.from) != edge.passes_north_of(track.to))
    == (track.sweeps(edge.from) != track.sweeps(edge.to))

  // One line may be all on one side of the other.
  sees_the_other_side(track, edge, track.from)
  sees_the_other_side(track, edge, track.to)
  sees_the_other_side(edge, track, edge.from)
  sees_the_other_side(edge, track, edge.to)

  // Or else their boxes are apart.
  is_passed_on_one_side(edge, track.to)
  is_passed_on_one_side(edge, track.from)
  is_passed_on_one_side(track, edge.from)
  is_passed_on_one_side(track, edge.to)  // All four ends are alike.
}

spec fn Line.spans(self, point: Point) -> Bool {
  @from.x != @to.x and min(@from.x, @to.x) <= point.x <= max(@from.x, @to.x)
}

// Is positive if the point is north of the line, whichever way that runs.
spec fn Line.height_of(self, point: Point) -> Int {
  if @from.x < @to.x { @side_of(point) } else { -@side_of(point) }
}

// If all of the second line is north of the first, the first one's ends are south of the second.
proof fn sees_the_other_side(first: Line, second: Line, end: Point) {
  require end == first.from or end == first.to

  claim if first.is_beside(second) and second.spans(end) {
    first.from.x != first.to.x
      and second.height_of(end) != 0
      and (second.height_of(end) < 0) == (first.height_of(second.from) > 0)
  }
}

proof fn is_passed_on_one_side(line: Line, point: Point) {
  claim if line.spans(point) and point.y < min(line.from.y, line.to.y) { line.height_of(point) < 0 }
  claim if line.spans(point) and point.y > max(line.from.y, line.to.y) { line.height_of(point) > 0 }
}
