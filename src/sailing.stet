// How a boat moves through the weather, one short step at a time. The search and the finished route
// both use this, so what's promised is what was sailed.

import ./geo { Vector }
import ./sea { Fix, Sea, Weather }
import ./yacht { Turn, Yacht, step_seconds }

// The side that the wind comes over.
pub type Tack = port | starboard

// Whole degrees clockwise from true north.
pub type Heading = Int where 0 <= it < 360

// A boat that's hove to makes no way, and drifts with the current.
pub type Helm = steer(Heading) | heave_to

// If the step begins with a turn, the boat drifts as far as `turned`. Otherwise that's `from`.
pub data Step { helm: Helm, tack: Tack?, turn: Turn?, from: Fix, turned: Fix, to: Fix }

// The wind has to be this far to the other side, as a sine, before the sails cross. So a wind that
// wobbles dead astern doesn't gybe the boat again and again. It's 3 degrees.
const by_the_lee = 0.0523

pub fn heading_of(bearing: F64) -> Heading {
  (bearing.round().to_int() else panic("a bearing is a number")).floor_mod(360)
}

const bows: List<Vector> = List.filled_by(360, heading => Vector.toward(F64(heading)))

// Sails on from a fix, where the boat is on `tack` if that's known. Returns none if it would leave
// the forecast.
pub fn sail(sea: Sea, yacht: Yacht, from: Fix, tack: Tack?, helm: Helm, seconds: Int) -> Step? {
  require 0 < seconds <= step_seconds

  weather = try sea.weather(from)
  var step = try begin(yacht, from, tack, helm, weather, seconds)

  // The boat goes at the velocity that it has halfway, which follows a change in the weather far
  // more closely than the one that it starts with.
  left = from.time + seconds - step.turned.time
  halfway = try moved(step.turned, velocity(yacht, helm, weather), left / 2)
  step.to = try moved(step.turned, velocity(yacht, helm, try sea.weather(halfway)), left)
  if sea.covers(step.turned) and sea.covers(step.to) { step } else { none }
}

// Estimates a run of any length, as if the weather were the same all the way.
pub fn reckon(
  yacht: Yacht,
  from: Fix,
  tack: Tack?,
  helm: Helm,
  weather: Weather,
  seconds: Int,
) -> Step? {
  step = try begin(yacht, from, tack, helm, weather, seconds)
  left = from.time + seconds - step.turned.time
  Step { ..step, to: try moved(step.turned, velocity(yacht, helm, weather), left) }
}

// Returns a step that has made its turn, if it needs one, and has gone no further.
fn begin(
  yacht: Yacht,
  from: Fix,
  tack: Tack?,
  helm: Helm,
  weather: Weather,
  seconds: Int,
) -> Step? {
  step = Step { helm, tack, turn: none, from, turned: from, to: from }
  :steer(heading) = helm else return step
  needed = tack_for(bows[heading], weather.wind) else return step
  if tack is none or tack == needed { return Step { ..step, tack: needed } }

  turn: Turn = if bows[heading].dot(weather.wind) < 0.0 { :tack } else { :gybe }
  turned = try moved(from, weather.current, min(seconds, yacht.turn_seconds(turn)))
  Step { ..step, tack: needed, turn, turned, to: turned }
}

// Returns none if the boat could be on either tack.
fn tack_for(bow: Vector, wind: Vector) -> Tack? {
  across = bow.cross(wind)
  if across.abs() <= by_the_lee * wind.length() { return none }
  if across > 0.0 { :port } else { :starboard }
}

// Returns the boat's velocity over the ground.
pub fn velocity(yacht: Yacht, helm: Helm, weather: Weather) -> Vector {
  :steer(heading) = helm else return weather.current
  bow = bows[heading]
  angle = bow.cross(weather.wind).abs().atan2(-bow.dot(weather.wind)).to_degrees()
  bow.times(yacht.speed(angle, weather.wind.length())).plus(weather.current)
}

fn moved(from: Fix, velocity: Vector, seconds: Int) -> Fix? {
  offset = velocity.times(F64(seconds) / 3600.0)
  narrowing = geo.narrowing_at(F64(from.point.y) + offset.north * geo.mile / 2.0)
  Fix { time: from.time + seconds, point: try from.point.moved(offset, narrowing) }
}
