import ./src/chart
import ./src/field
import ./src/geo
import ./src/yacht

pub type Boat = yacht.Boat
pub type Coast = chart.Coast
pub type Grid = field.Grid
pub type Position = geo.Position
