// A yacht's engine, and the limits on running it.

import ./wind { Strength }

pub data Engine {
  // Knots through the water on any heading, over 0 and up to 20.
  speed: F64,

  // The most seconds that it may run. Each departure has all of it, so give a replan what's left.
  fuel_seconds: Int,

  // The most forecast wind to motor in, in knots. It never raises the crew's limit.
  max_wind: F64,
}

const max_speed = 20.0

// An Engine whose figures have been checked.
pub data Motor { speed: F64, fuel: Int, max_wind: Strength } where fuel >= 0

// A boat with no engine is one with no fuel.
pub const no_motor = Motor { speed: 0.0, fuel: 0, max_wind: 0 }

// Returns none if the engine isn't a possible one.
pub fn motor_of(given: Engine?) -> Motor? {
  claim if result is some(motor) {
    match given {
      some(engine) => motor.fuel == engine.fuel_seconds
        and identical(motor.speed, engine.speed)
        and wind.knots(motor.max_wind) <= engine.max_wind + 1e-9
      none => motor.fuel == 0
    }
  }

  engine = given else return no_motor
  if not 0.0 < engine.speed <= max_speed or engine.fuel_seconds < 0 { return none }
  Motor {
    speed: engine.speed,
    fuel: engine.fuel_seconds,
    max_wind: try wind.at_most(engine.max_wind),
  }
}
