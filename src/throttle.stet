// When the search's boats may run their engines, and when they start or stop them between one
// choice of helms and the next.

import ./node { Node }
import ./sailing { Step }
import ./voyage { Voyage }
import ./wind
import ./yacht { step_seconds }

// The engine is stopped within this many seconds of the wind passing its limit.
const stop_within = 20

// Between the hours, a boat only thinks again about its engine once the wind has changed by this
// many knots.
const marked_change = 1.5

// How much of the fuel that it began with a boat has left.
pub type Gauge = full | half_or_more | under_half

pub fn Gauge.new(left: Int, at_first: Int) -> Gauge {
  if left == at_first { :full } else if left >= at_first / 2 { :half_or_more } else { :under_half }
}

// Returns the knots of wind where a boat is, if it could motor there.
pub fn motoring_wind(voyage: Voyage, node: Node) -> F64? {
  if node.fuel == 0 { return none }

  // Too little fuel for a whole run can only end the route.
  is_short = node.fuel < step_seconds and not node.is_running
  if is_short and not node.is_approaching(voyage) { return none }
  if not voyage.may_motor_between(node.fix, node.fix) { return none }
  wind.knots(voyage.sea.wind.strength_at(node.fix.time, node.fix.point))
}

// Returns as much of a step as may be motored. The engine is only started for a whole step, which
// is as long as its shortest run, or for what's left of the forecast.
pub fn motored_part(voyage: Voyage, node: Node, step: Step) -> Step? {
  if not node.is_running {
    is_long_enough = step.to.time == min(node.fix.time + step_seconds, voyage.sea.forecast_end())
    return if is_long_enough and voyage.may_motor(step) { step } else { none }
  }

  if voyage.may_motor(step) { return step }

  // The engine may have to run to the very edge of a calm, for the sails to catch the wind.
  var longest: Step? = none, low = 0, high = step.to.time - node.fix.time
  while high - low > stop_within {
    middle = (low + high) / 2
    shorter = voyage.sail_blind(node.fix, node.tack, node.helm, middle)
    if shorter is some(part) and voyage.may_motor(part) {
      (longest, low) = (shorter, middle)
    } else {
      high = middle
    }
  }

  longest
}

// What's done with the engine after a step.
pub type Decision =
  | carry_on
  // The boat can't motor any further.
  | stop
  // The boat carries on, and another goes on from there with the engine started, or stopped.
  | try_both

// Watches the engine of a boat that's holding its helm. It has `noted` the wind when it last
// thought about it, if it could motor then.
pub type Throttle { noted: F64? }

pub fn Throttle.new(voyage: Voyage, node: Node) -> Throttle {
  Throttle { noted: motoring_wind(voyage, node) }
}

// The boat has sailed a step that was meant to last until `end`.
pub fn Throttle.decide(edit self, voyage: Voyage, node: Node, end: Int) -> Decision {
  is_cut_short = node.fix.time < end
  if node.is_running and (is_cut_short or node.fuel == 0) { return :stop }

  // A boat that's inshore gets a choice of all helms anyway.
  if is_cut_short or node.is_inshore { return :carry_on }

  // The edge of a calm can come at any time.
  knots = motoring_wind(voyage, node) else return :carry_on
  rise = knots - (@noted else F64.infinity())
  is_marked = if node.is_running { rise >= marked_change } else { rise <= -marked_change }
  if not is_marked { return :carry_on }

  @noted = knots
  :try_both
}
