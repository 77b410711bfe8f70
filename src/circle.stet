// A grid's columns, as they lie around the globe.
//
// East of the last column is the join, which is one more cell that leads round to the first. Only a
// grid that goes round the globe is ever read there.

import ./axis { Axis, Coordinate }
import ./geo { full_circle }

// A file may round its edges to a hundredth of a degree.
const max_rounding = 0.005 * F64(geo.degree)

// Says whether the last of some columns is a number of spacings short of a full circle from the
// first, allowing for rounding.
pub fn is_short_by(spacings: Int, columns: Axis) -> Bool {
  spacing = F64(full_circle) / F64(columns.gaps + spacings)
  (F64(columns.span) - spacing * F64(columns.gaps)).abs().round()
    <= min(max_rounding, spacing / 4.0)
}

// Returns the same longitude, as one that's less than a full circle east of the first column.
pub fn own_longitude(columns: Axis, x: Coordinate) -> Int {
  columns.first + (x - columns.first).floor_mod(full_circle)
}

// Returns how far east of a longitude one can go, and stay among the columns or in the join.
pub fn end_of_piece(columns: Axis, x: Coordinate) -> Int {
  own = own_longitude(columns, x)
  end = columns.first + full_circle - 1
  x + (if columns.covers(own) { min(end, columns.last()) } else { end }) - own
}

// It's measured from the last column.
pub fn join(columns: Axis) -> Axis {
  require columns.span < full_circle

  Axis { first: 0, span: full_circle - columns.span, gaps: 1 }
}

// Returns the column that's at a node of the join.
pub fn beside_join(columns: Axis, node: Int) -> Int {
  if node == 0 { columns.gaps } else { 0 }
}
