import ./src/chart
import ./src/field
import ./src/geo

pub type Coast = chart.Coast
pub type Grid = field.Grid
pub type Position = geo.Position
