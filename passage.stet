// Plans a yacht's passage through changing wind and current, for a chart plotter's C firmware.

import ./src/field
import ./src/geo

pub type Grid = field.Grid
pub type Position = geo.Position
