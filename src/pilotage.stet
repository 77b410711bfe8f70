// The waters around each end that the skipper knows well enough to go close to land in.

// Within these miles of an end, in a straight line, the route may come as near as 0.1 miles to
// land. Each is from 0, for no pilotage there, to 10.
pub data Pilotage { start: F64 = 0.0, destination: F64 = 0.0 }

const max_miles = 10.0

pub fn Pilotage.is_in_range(self) -> Bool {
  0.0 <= @start <= max_miles and 0.0 <= @destination <= max_miles
}
