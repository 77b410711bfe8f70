// How fast a boat sails at each angle to the wind, and what a turn through the wind costs it.

import ./engine { Motor }

// A boat's polar table, and its handling.
pub data Boat {
  // True wind angles off the bow, in rising order, from 0 to 180 degrees.
  angles: List<F64>,

  // True wind speeds in knots, in rising order, over 0 and up to 300.
  winds: List<F64>,

  // Knots through the water, up to 100. There's a row for each wind, with a speed for each angle.
  speeds: List<F64>,

  // How long the boat makes no way after a tack or a gybe. Each is less than 600.
  tack_seconds: Int,
  gybe_seconds: Int,
}

pub type BoatFault = bad_angles | bad_winds | bad_speeds | bad_turn_time

pub type Turn = tack | gybe

// A route is worked out in steps of this many seconds, and a turn has to fit inside one.
pub const step_seconds = 600

// Beyond the table's first and last angles, the speed fades to nothing over this many degrees. At a
// sudden edge, the smallest error in the wind would be the difference between full speed and none.
const fade_degrees = 10.0

// A Boat whose table has been checked.
pub type Yacht { boat: Boat, pub readonly motor: Motor }

pub fn Yacht.new(boat: Boat, motor: Motor = engine.no_motor) -> Yacht fails BoatFault {
  if not rises_within(boat.angles, 180.0) { fail :bad_angles }
  if not rises_within(boat.winds, 300.0) or boat.winds[0] == 0.0 { fail :bad_winds }
  if boat.speeds.size != boat.angles.size * boat.winds.size { fail :bad_speeds }
  if not boat.speeds.all(speed => 0.0 <= speed <= 100.0) { fail :bad_speeds }
  if not (0 <= boat.tack_seconds < step_seconds and 0 <= boat.gybe_seconds < step_seconds) {
    fail :bad_turn_time
  }

  Yacht { boat, motor }
}

fn rises_within(values: [F64], most: F64) -> Bool {
  not values.is_empty()
    and values.all(value => 0.0 <= value <= most)
    and every i in 1..values.size { values[i - 1] < values[i] }
}

pub fn Yacht.turn_seconds(self, turn: Turn?) -> Int {
  match turn {
    some(:tack) => @boat.tack_seconds
    some(:gybe) => @boat.gybe_seconds
    none => 0
  }
}

pub fn Yacht.longest_turn(self) -> Int { max(@boat.tack_seconds, @boat.gybe_seconds) }

// Returns knots through the water. In less wind than the table has, the speed falls evenly to
// nothing in a calm. In more, the boat reefs and goes no faster.
pub fn Yacht.speed(self, angle: F64, wind: F64) -> F64 {
  (angles, winds) = (@boat.angles[..], @boat.winds[..])
  outside = max(0.0, max(angles[0] - angle, angle - angles[angles.size - 1]))
  if outside >= fade_degrees { return 0.0 }

  (column, row) = (bracket(angles, angle), bracket(winds, wind))
  speed = row.mix(r => column.mix(c => @boat.speeds[r * angles.size + c]))
  speed * (1.0 - outside / fade_degrees) * min(1.0, wind / winds[0])
}

// Returns the table's angles that gain the most toward the wind, and away from it.
pub fn Yacht.best_angles(self, wind: F64) -> (F64, F64) {
  gains = @boat.angles.map(angle => @speed(angle, wind) * angle.to_radians().cos())
  upwind = gains.find_max_by(gain => gain) else panic("a table has an angle")
  downwind = gains.find_min_by(gain => gain) else panic("a table has an angle")
  (@boat.angles[upwind], @boat.angles[downwind])
}

// The entries on each side of a value, which are the same one if it's beyond an end of the table.
data Bracket { below: Int, above: Int, share: F64 }

fn bracket(values: [F64], value: F64) -> Bracket {
  above = values.count(entry => entry <= value)
  if above == 0 { return Bracket { below: 0, above, share: 0.0 } }

  below = above - 1
  if above == values.size { return Bracket { below, above: below, share: 0.0 } }
  Bracket { below, above, share: (value - values[below]) / (values[above] - values[below]) }
}

inline fn Bracket.mix(self, entry: fn(Int) -> F64) -> F64 {
  entry(@below) * (1.0 - @share) + entry(@above) * @share
}
