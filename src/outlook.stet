// What one of the search's boats can see of the rest of its hour, before any helm is sailed.

import ./geo { Line }
import ./helms
import ./node { Node, approach_miles, inshore_miles }
import ./sailing { Step }
import ./sea { Weather }
import ./voyage { Voyage }
import ./wind { Window }
import ./yacht { step_seconds }

// How many miles an estimate of an hour's run is allowed to be out by.
const reckoning_error = 0.5

// The water around a boat is checked once for all of its helms, as far as it could go at this many
// knots. A run that goes further is checked by itself.
const clearing_knots = 12.0

pub data Outlook {
  // The boat may hold its next helm for these seconds, in about this weather.
  seconds: Int,
  weather: Weather,
  is_approaching: Bool,

  // A step that stays in this needs no check.
  clearing: Window?,
}

pub fn Outlook.new(voyage: Voyage, node: Node, hour_end: Int) -> Outlook {
  (left, is_approaching) = (hour_end - node.fix.time, node.is_approaching(voyage))
  seconds = if is_approaching { min(left, step_seconds) } else { left }
  miles = clearing_knots * F64(seconds) / 3600.0
  Outlook {
    seconds,
    weather: node.weather_for(voyage, seconds),
    is_approaching,
    clearing: voyage.clearing(node.fix, seconds, miles, max(inshore_miles, reckoning_error)),
  }
}

// Returns about where the boat will be at the end of the hour, once it has taken a helm. Returns
// none unless it stays in open water, away from the destination.
pub fn Outlook.estimate(self, voyage: Voyage, run: Node) -> Node? {
  if @is_approaching { return none }

  var node = run, felt = @weather
  loop {
    left = run.fix.time + @seconds - node.fix.time
    held = node.seconds_of(left)
    step = try sailing.reckon(voyage.yacht, node.fix, node.tack, node.helm, felt, held)
    if not is_in_open_water(voyage, step, @clearing) { return none }

    node = node.after(voyage, step)
    if held == left { return node }
    felt = node.weather_for(voyage, left - held)
    node.helm = helms.make_sail(voyage, node.helm, felt)
  }
}

fn is_in_open_water(voyage: Voyage, run: Step, clearing: Window?) -> Bool {
  goal = voyage.goal(run.from.point)
  track = Line { from: run.from.point, to: run.to.point }
  voyage.sea.covers(run.to)
    and track.gap_to_point(goal, goal.narrowing()) > approach_miles
    and (stays_in(clearing, run) or voyage.has_room(run.from, run.to, reckoning_error))
}

pub fn stays_in(clearing: Window?, step: Step) -> Bool {
  clearing is some(window)
    and window.holds(step.from.time, step.from.point)
    and window.holds(step.to.time, step.to.point)
    and step.via.all(fix => window.holds(fix.time, fix.point))
}
