// Turns a list of orders to the helm into a route for the skipper, by sailing them.

import math
import ./audit
import ./geo { Position }
import ./sailing { Helm, Step, Tack }
import ./sea { Fix }
import ./voyage { Voyage }
import ./wind { Strength }
import ./yacht { Turn, step_seconds }

// `time` is in seconds since 1970.
pub data Waypoint { time: Int, position: Position }

// A time on one heading and one tack, or hove to. The boat follows the wind and the current, so a
// leg is seldom a straight line. The route's `track` shows where it goes.
pub data Leg {
  helm: Helm,

  // It's none until the wind has been on one side or the other.
  tack: Tack?,

  // The turn that the leg begins with. The boat makes no way for the time that the turn costs.
  turn: Turn?,
  from: Waypoint,
  to: Waypoint,
  miles: F64,

  // The forecast wind doesn't pass this many knots on the leg, or close beside it.
  peak_wind: F64,
}

// The windiest part of a route, and as much around it as is within a knot of that.
pub data Stretch { from: Waypoint, to: Waypoint, peak_wind: F64 }

pub data Route {
  legs: List<Leg>,

  // Where the boat is, at least every ten minutes. Draw straight lines between these.
  track: List<Waypoint>,
  start: Waypoint,
  end: Waypoint,

  // Over the ground.
  miles: F64,

  // From the end to the destination, as the gull flies.
  miles_to_go: F64,
  tacks: Int,
  gybes: Int,
  roughest: Stretch,
}

pub data Order { helm: Helm, until: Int }

const one_knot = 100

// The orders have to be ones that the voyage allows.
pub fn follow(voyage: Voyage, start: Fix, tack: Tack?, orders: [Order]) -> Route {
  var steps = List<Step>(), fix = start, last_tack = tack
  for order in orders {
    while fix.time < order.until {
      seconds = min(step_seconds, order.until - fix.time)
      step = voyage.sail(fix, last_tack, order.helm, seconds) catch _ {
        panic("the search has sailed these orders")
      }

      steps.push(step)
      (fix, last_tack) = (step.to, step.tack)
    }
  }

  // A boat that goes nowhere still has to be safe where it is.
  if steps.is_empty() {
    steps.push(Step { helm: :heave_to, tack, turn: none, from: start, turned: start, to: start })
  }

  track = fixes(steps)
  if not audit.is_safe(voyage.sea, voyage.max_wind, track) { panic("a route failed its audit") }
  describe(voyage, steps, track)
}

fn fixes(steps: [Step]) -> List<Fix> {
  var track: List<Fix> = [steps[0].from]
  for step in steps { track.extend(step.track()[1..]) }
  track
}

// Every Route is made here.
fn describe(voyage: Voyage, steps: [Step], track: [Fix]) -> Route {
  proved require audit.is_safe(voyage.sea, voyage.max_wind, track)

  peaks = steps.map(step => peak_wind(voyage, step))
  legs = join_into_legs(steps, peaks)
  end = track[track.size - 1]
  Route {
    track: track.map(waypoint),
    start: waypoint(track[0]),
    end: waypoint(end),
    miles: math.sum_of(legs, leg => leg.miles),
    miles_to_go: end.point.miles_to(voyage.destination.point),
    tacks: legs.count(leg => leg.turn == :tack),
    gybes: legs.count(leg => leg.turn == :gybe),
    roughest: roughest(steps, peaks),
    legs,
  }
}

fn waypoint(fix: Fix) -> Waypoint { Waypoint { time: fix.time, position: fix.point.position() } }

fn peak_wind(voyage: Voyage, step: Step) -> Strength {
  track = step.track()
  var peak: Strength = 0
  for i in 1..track.size { peak = max(peak, voyage.peak_wind(track[i - 1], track[i])) }
  peak
}

fn join_into_legs(steps: [Step], peaks: [Strength]) -> List<Leg> {
  var legs = List<Leg>()
  for i, step in steps {
    if i == 0 or step.helm != steps[i - 1].helm or step.tack != steps[i - 1].tack {
      from = waypoint(step.from)
      Step { helm, tack, turn, .. } = step
      legs.push(Leg { helm, tack, turn, from, to: from, miles: 0.0, peak_wind: 0.0 })
    }

    edit leg = legs[legs.size - 1]
    leg.to = waypoint(step.to)
    track = step.track()
    for k in 1..track.size { leg.miles += track[k - 1].point.miles_to(track[k].point) }
    leg.peak_wind = max(leg.peak_wind, wind.knots(peaks[i]))
  }

  legs
}

fn roughest(steps: [Step], peaks: [Strength]) -> Stretch {
  worst = peaks.find_max_by(peak => peak) else panic("a route has a step")
  rough = Int(peaks[worst]) - one_knot
  var first = worst, last = worst
  while first > 0 and peaks[first - 1] >= rough { first -= 1 }
  while last + 1 < peaks.size and peaks[last + 1] >= rough { last += 1 }

  Stretch {
    from: waypoint(steps[first].from),
    to: waypoint(steps[last].to),
    peak_wind: wind.knots(peaks[worst]),
  }
}
