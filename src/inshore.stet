// Remembers which waters close to land the search has been in.
//
// The front's contests take no notice of land, so a boat in a winding channel can lose to one
// that's outside it. So the first boat into each square mile of inshore water is kept as well, and
// those boats find their way through any channel that they fit in.

import ./geo { Point }

// A square opens again after this many seconds, in case its boat was stopped by a calm or a foul
// tide. It isn't near a tide's 12 hours, or every try could meet the same stream.
const memory = 8 * 3600

pub type Explored { entered_at: Map<(Int, Int, Int), Int> = Map() }

pub fn Explored.new() -> Explored { Explored {} }

// Records a boat's visit, and says whether it's the first there for a while. Boats are only
// compared if their fuel gauges read the same, or the first would always be the one that's burned
// the most.
pub fn Explored.enter(edit self, time: Int, point: Point, gauge: Int = 0) -> Bool {
  (row, column) = square_of(point)
  square = (row, column, gauge)
  if @entered_at.get(square) is some(entered) and time - entered < memory { return false }
  @entered_at[square] = time
  true
}

fn square_of(point: Point) -> (Int, Int) {
  side = geo.degree / 60
  row = point.y.floor_div(side)
  width = (F64(side) / geo.narrowing_at(F64(row * side))).to_int_clamped(side, geo.full_circle)
  (row, point.x.floor_div(width))
}
