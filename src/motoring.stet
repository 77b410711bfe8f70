// The audit of a route's use of the engine. It reads the finished legs, and takes nothing on the
// search's word.

import ./engine { Motor }
import ./geo { Line, Point }
import ./route { Leg, Route }
import ./sea { Fix, Sea }
import ./wind { Window }

// The route shows a track on which it keeps the engine's limits.
pub spec fn is_audited(found: Route, sea: Sea, motor: Motor) -> Bool {
  opaque

  any track: List<Fix> {
    found.shows(track) and keeps_limits(found, track, sea, motor)
  }
}

pub spec fn keeps_limits(found: Route, track: [Fix], sea: Sea, motor: Motor) -> Bool {
  found.engine_seconds == found.legs.sum(leg => seconds_motored(leg))
    and found.engine_seconds <= motor.fuel
    and has_no_short_run(found.legs)
    and every leg in found.legs {
      if leg.helm is :motor(_) { is_fit_to_motor(leg, track, sea, motor) }
    }
}

spec fn seconds_motored(leg: Leg) -> Int {
  if leg.helm is :motor(_) { leg.to.time - leg.from.time } else { 0 }
}

pub fn passes(found: Route, track: [Fix], sea: Sea, motor: Motor) -> Bool {
  claim if result { keeps_limits(found, track, sea, motor) }

  var seconds = 0
  for at, leg in found.legs {
    invariant seconds == found.legs[..at].sum(done => seconds_motored(done))

    if leg.helm is not :motor(_) { continue }
    if not is_fit_to_motor(leg, track, sea, motor) { return false }
    seconds += leg.to.time - leg.from.time
  }

  found.engine_seconds == seconds and seconds <= motor.fuel and has_no_short_run(found.legs)
}

// Once the engine has been started, no leg is sailed or drifted for ten minutes.
fn has_no_short_run(legs: [Leg]) -> Bool {
  every first in 0..legs.size {
    not starts_engine(legs, first) or every later in first..legs.size {
      legs[later].helm is :motor(_) or legs[later].from.time - legs[first].from.time >= 600
    }
  }
}

fn starts_engine(legs: [Leg], i: Int) -> Bool {
  legs[i].helm is :motor(_) and (i == 0 or legs[i - 1].helm is not :motor(_))
}

fn is_fit_to_motor(leg: Leg, track: [Fix], sea: Sea, motor: Motor) -> Bool {
  leg.tack is none and leg.turn is none and every i in 1..track.size {
    track[i].time <= leg.from.time
      or leg.to.time <= track[i - 1].time
      or is_light_between(track[i - 1], track[i], sea, motor)
  }
}

fn is_light_between(from: Fix, to: Fix, sea: Sea, motor: Motor) -> Bool {
  window = window_between(from, to)
  sea.wind.covers_all(window) and sea.wind.peak(window) <= motor.max_wind
}

fn window_between(from: Fix, to: Fix) -> Window {
  Window { start: from.time, end: to.time, area: Line { from: from.point, to: to.point }.bounds() }
}

// **Wind.** Wherever the boat is between two fixes of a motored leg, and whenever it's there, the
// wind is no more than the skipper would motor in.
pub proof fn never_motors_in_too_much_wind(
  found: Route,
  track: [Fix],
  sea: Sea,
  motor: Motor,
  leg: Int,
  i: Int,
  time: Int,
  point: Point,
) {
  require keeps_limits(found, track, sea, motor), 0 <= leg < found.legs.size, 1 <= i < track.size

  spec (motored, from, to) = (found.legs[leg], track[i - 1], track[i])

  require motored.helm is :motor(_), motored.from.time <= from.time < to.time <= motored.to.time
  require from.time <= time <= to.time
  require min(from.point.x, to.point.x) <= point.x <= max(from.point.x, to.point.x)
  require min(from.point.y, to.point.y) <= point.y <= max(from.point.y, to.point.y)

  claim sea.wind.covers(time, point) and sea.wind.strength_at(time, point) <= motor.max_wind

  wind.peak_misses_nothing(sea.wind, window_between(from, to), time, point)
}
