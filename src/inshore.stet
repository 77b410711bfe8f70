// Remembers which waters close to land the search has been in.
//
// The front's contests take no notice of land, so a boat in a winding channel can lose to one
// that's outside it. So the first boat into each square mile of inshore water is kept as well, and
// those boats find their way through any channel that they fit in. A beat through a narrow one only
// works from just the right spots, so there the squares are much smaller.

import ./geo { Point }
import ./sailing { Tack }
import ./throttle { Gauge }

// A square opens again after this many seconds, in case its boat was stopped by a calm or a foul
// tide. It isn't near a tide's 12 hours, or every try could meet the same stream.
const memory = 8 * 3600

// Water that has no more than some miles to each side.
pub table Narrows | miles: F64 | squares_per_mile: Int {
  narrow          | 0.5        | 10
  very_narrow     | 0.15       | 40
}

// Boats are only compared if their fuel gauges read the same, or the first would always be the one
// that's burned the most.
data Square { per_mile: Int, row: Int, column: Int, gauge: Gauge, tack: Tack? = none }

pub type Explored { entered_at: Map<Square, Int> = Map() }

pub fn Explored.new() -> Explored { Explored {} }

// Records a boat's visit, and says whether it's the first there for a while.
pub fn Explored.enter(edit self, time: Int, point: Point, gauge: Gauge) -> Bool {
  @admit(time, square_of(point, 1, gauge))
}

// It's the same for the squares of some narrows, which admit a boat on each tack.
pub fn Explored.enter_narrows(
  edit self,
  narrows: Narrows,
  time: Int,
  point: Point,
  gauge: Gauge,
  tack: Tack?,
) -> Bool {
  @admit(time, Square { ..square_of(point, narrows.squares_per_mile, gauge), tack })
}

fn Explored.admit(edit self, time: Int, square: Square) -> Bool {
  if @entered_at.get(square) is some(entered) and time - entered < memory { return false }
  @entered_at[square] = time
  true
}

fn square_of(point: Point, per_mile: Int, gauge: Gauge) -> Square {
  side = geo.degree / 60 / per_mile
  row = point.y.floor_div(side)
  width = (F64(side) / geo.narrowing_at(F64(row * side))).to_int_clamped(side, geo.full_circle)
  Square { per_mile, row, column: point.x.floor_div(width), gauge }
}
