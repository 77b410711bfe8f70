import ./src/field
import ./src/geo

pub type Grid = field.Grid
pub type Position = geo.Position
