// One dimension of a forecast's grid: evenly spaced nodes, in time, latitude or longitude.

pub type Extent = Int where 1 <= it <= 1 << 40
pub type Coordinate = Int where -(1 << 40) <= it <= 1 << 40
pub type Gaps = Int where 1 <= it <= 1 << 20

// There are `gaps + 1` nodes. An axis is given by its whole span and not by its spacing, since a
// spacing such as a twelfth of a degree isn't a whole number.
pub data Axis { first: Coordinate, span: Extent, gaps: Gaps }

// A place that's `part` out of the axis's span of the way from one node to the next.
pub data Spot { node: Int, part: Int }

// Returns none unless there are at least two nodes, in rising order.
pub fn Axis.new(first: Coordinate, span: Int, nodes: Int) -> Axis? {
  Axis { first, span: try Extent.of(span), gaps: try Gaps.of(try nodes.checked_sub(1)) }
}

pub fn Axis.last(self) -> Int { @first + @span }
pub fn Axis.nodes(self) -> Int { @gaps + 1 }
pub fn Axis.spacing(self) -> F64 { F64(@span) / F64(@gaps) }
pub fn Axis.has_node(self, node: Int) -> Bool { 0 <= node <= @gaps }
pub fn Axis.covers(self, at: Int) -> Bool { @first <= at <= @last() }

pub fn Axis.spot(self, at: Int) -> Spot {
  require @covers(at)

  claim 0 <= result.node < @gaps and 0 <= result.part <= @span
  claim result.node * @span + result.part == (at - @first) * @gaps

  scaled = (at - @first) * @gaps
  node = min(scaled / @span, @gaps - 1)
  Spot { node, part: scaled - node * @span }
}

// Returns where the next node is, rounded up.
pub fn Axis.next_node(self, at: Int) -> Int {
  require @first <= at < @last()

  claim at < result <= @last()

  @first + ((@spot(at).node + 1) * @span).ceil_div(@gaps)
}

// Interpolates between the values at the nodes on each side.
pub inline fn Axis.blend(self, at: Int, value: pure fn(Int) -> u16) -> u16 {
  require @covers(at)

  spot = @spot(at)
  mix(value(spot.node), value(spot.node + 1), spot.part, @span)
}

// Returns the most that `blend` gives anywhere from `low` to `high`. That's at one of the ends, or
// at a node between them.
pub inline fn Axis.peak(self, low: Int, high: Int, value: pure fn(Int) -> u16) -> u16 {
  require @covers(low), @covers(high)

  claim every at in low..high + 1 { @blend(at, value) <= result }

  var most = max(@blend(low, value), @blend(high, value))
  for node in @spot(low).node + 1..@spot(high).node + 1 {
    invariant most >= @blend(low, value) and most >= @blend(high, value)
    invariant every passed in @spot(low).node + 1..node { most >= value(passed) }

    most = max(most, value(node))
  }

  prove every at in low..high + 1 { @blend(at, value) <= most } by {
    spec node = @spot(at).node
    spots_are_in_order(self, low, at)
    spots_are_in_order(self, at, high)
    is_highest_at_an_end_or_a_node(self, low, at, high, value(node), value(node + 1), most)
  }

  most
}

// Rounds up, so that a wind is never made to look lighter than it is.
pub fn mix(before: u16, after: u16, part: Int, span: Extent) -> u16 {
  require 0 <= part <= span

  u16((Int(before) * (span - part) + Int(after) * part + span - 1) / span)
}

// `before` and `after` are the values at the nodes on each side of `at`.
proof fn is_highest_at_an_end_or_a_node(
  axis: Axis,
  low: Int,
  at: Int,
  high: Int,
  before: u16,
  after: u16,
  most: u16,
) {
  require axis.covers(low), axis.covers(high), low <= at <= high

  spec (first, spot, last) = (axis.spot(low), axis.spot(at), axis.spot(high))

  require most
    >= if first.node < spot.node { before } else { mix(before, after, first.part, axis.span) }
  require most
    >= if spot.node < last.node { after } else { mix(before, after, last.part, axis.span) }

  claim most >= mix(before, after, spot.part, axis.span)
}

proof fn spots_are_in_order(axis: Axis, low: Int, high: Int) {
  require axis.covers(low), axis.covers(high), low <= high

  claim axis.spot(low).node <= axis.spot(high).node
  claim if axis.spot(low).node == axis.spot(high).node {
    axis.spot(low).part <= axis.spot(high).part
  }
}

pub proof fn mix_rises_with_its_values(
  a: u16,
  b: u16,
  higher_a: u16,
  higher_b: u16,
  part: Int,
  span: Extent,
) {
  require 0 <= part <= span, a <= higher_a, b <= higher_b

  claim mix(a, b, part, span) <= mix(higher_a, higher_b, part, span)
}
