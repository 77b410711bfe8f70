// Plans a yacht's passage through changing wind and current, for a chart plotter's C firmware.

import ./src/geo

pub type Position = geo.Position
