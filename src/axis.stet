// One dimension of a forecast's grid: evenly spaced nodes, in time, latitude or longitude.

pub type Extent = Int where 1 <= it <= 1 << 40
pub type Coordinate = Int where -(1 << 40) <= it <= 1 << 40
pub type Gaps = Int where 1 <= it <= 1 << 20

// There are `gaps + 1` nodes. An axis is given by its whole span and not by its spacing, since a
// spacing such as a twelfth of a degree isn't a whole number.
pub data Axis { first: Coordinate, span: Extent, gaps: Gaps }

// A place that's `part` out of the axis's span of the way from one node to the next.
pub data Spot { node: Int, part: Int }

// Returns none unless there are at least two nodes, in rising order.
pub fn Axis.new(first: Coordinate, span: Int, nodes: Int) -> Axis? {
  Axis { first, span: try Extent.of(span), gaps: try Gaps.of(try nodes.checked_sub(1)) }
}

pub fn Axis.last(self) -> Int { @first + @span }
pub fn Axis.nodes(self) -> Int { @gaps + 1 }
pub fn Axis.covers(self, at: Int) -> Bool { @first <= at <= @last() }

pub fn Axis.spot(self, at: Int) -> Spot {
  require @covers(at)

  claim 0 <= result.node < @gaps and 0 <= result.part <= @span
  claim result.node * @span + result.part == (at - @first) * @gaps

  scaled = (at - @first) * @gaps
  node = min(scaled / @span, @gaps - 1)
  Spot { node, part: scaled - node * @span }
}
