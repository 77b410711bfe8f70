// Plans a yacht's passage through changing wind and current, for a chart plotter's C firmware.

import ./src/advice
import ./src/route
import ./src/search
import ./src/sea
import ./src/yacht

pub type Advice = advice.Advice
pub type Boat = yacht.Boat
pub type Finding = search.Finding
pub type Route = route.Route
pub type Sea = sea.Sea
