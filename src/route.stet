// Turns a list of orders to the helm into a route for the skipper, by sailing them.

import math
import ./audit
import ./geo { Position }
import ./motoring
import ./offing { Rule }
import ./sailing { Helm, Step, Tack }
import ./sea { Fix, Sea }
import ./voyage { Voyage }
import ./wind { Strength }
import ./yacht { Turn }

// `time` is in seconds since 1970.
pub data Waypoint { time: Int, position: Position }

// A time on one heading and one tack, or motoring on one heading, or hove to. The boat follows the
// wind and the current, so a leg is seldom a straight line. The route's `track` shows where it
// goes.
pub data Leg {
  helm: Helm,

  // It's none under engine, and until the wind has been on one side or the other.
  tack: Tack?,

  // The turn that the leg begins with. The boat makes no way for the time that the turn costs.
  turn: Turn?,
  from: Waypoint,
  to: Waypoint,
  miles: F64,

  // The forecast wind doesn't pass this many knots on the leg, or close beside it.
  peak_wind: F64,
}

// The windiest part of a route, and as much around it as is within a knot of that.
pub data Stretch { from: Waypoint, to: Waypoint, peak_wind: F64 }

pub data Route {
  legs: List<Leg>,

  // Where the boat is, at least every ten minutes. Draw straight lines between these.
  track: List<Waypoint>,
  start: Waypoint,
  end: Waypoint,

  // Over the ground.
  miles: F64,

  // From the end to the destination, as the gull flies.
  miles_to_go: F64,
  tacks: Int,
  gybes: Int,
  roughest: Stretch,

  // How long the engine runs, over all of the legs that are motored.
  engine_seconds: Int,
}

pub data Order { helm: Helm, until: Int }

const one_knot = 100

// The route shows just these fixes, and its legs run end to end from the first to the last.
pub spec fn Route.shows(self, track: [Fix]) -> Bool {
  track.size >= 2
    and identical(@track, track.map(waypoint))
    and identical(@start, @track[0])
    and identical(@end, @track[track.size - 1])
    and run_end_to_end(@legs, @start, @end)
    and every leg in @legs {
      any fix in track { identical(leg.to, waypoint(fix)) }
    }
}

spec fn run_end_to_end(legs: [Leg], start: Waypoint, end: Waypoint) -> Bool {
  legs.size > 0
    and identical(legs[0].from, start)
    and identical(legs[legs.size - 1].to, end)
    and every i in 1..legs.size { identical(legs[i].from, legs[i - 1].to) }
    and every leg in legs { leg.from.time <= leg.to.time }
}

spec fn are_joined(steps: [Step]) -> Bool {
  every i in 1..steps.size { identical(steps[i].from, steps[i - 1].to) }
    and every step in steps { step.from.time <= step.to.time }
}

spec fn lead(steps: [Step], from: Fix, to: Fix) -> Bool {
  if steps.size == 0 { return identical(from, to) }
  are_joined(steps) and identical(steps[0].from, from) and identical(steps[steps.size - 1].to, to)
}

// The route shows a track that begins at `start`, has passed its audits, and is on the water.
pub spec fn Route.is_audited(self, sea: Sea, max_wind: Strength, offing: Rule, start: Fix) -> Bool {
  opaque

  any track: List<Fix> {
    @shows(track)
      and identical(track[0], start)
      and audit.is_safe(sea, max_wind, track)
      and offing.holds(sea.chart, track)
      and every fix in track { not sea.chart.is_inland(fix.point) }
  }
}

pub proof fn is_audited_when_eased(
  route: Route,
  sea: Sea,
  max_wind: Strength,
  strict: Rule,
  eased: Rule,
  start: Fix,
) {
  require route.is_audited(sea, max_wind, strict, start), strict.is_as_strict_as(eased)

  claim route.is_audited(sea, max_wind, eased, start)

  prove every track: List<Fix> {
    if strict.holds(sea.chart, track) { eased.holds(sea.chart, track) }
  } by {
    offing.holds_when_eased(strict, eased, sea.chart, track)
  }
}

// The orders have to be ones that the voyage allows. `watch` is called as the work goes on, and
// stops it by failing.
pub fn follow<E>(
  voyage: Voyage,
  start: Fix,
  tack: Tack?,
  orders: [Order],
  watch: fn() fails E,
) -> Route fails E {
  require start.point == voyage.start

  claim if succeeds {
    result.is_audited(voyage.sea, voyage.max_wind, voyage.offing_rule, start)
      and motoring.is_audited(result, voyage.sea, voyage.yacht.motor)
  }

  steps = sail_orders(voyage, start, tack, orders, watch)
  track = fixes(steps)
  if not audit.passes(voyage.sea, voyage.max_wind, track, watch) {
    panic("a route failed its audit")
  }

  if not voyage.offing_rule.is_kept(voyage.sea.chart, track, watch) {
    panic("a route is too near to land")
  }

  proof audit.never_goes_inland(voyage.sea, voyage.max_wind, track)
  found = describe(voyage, steps, track)
  if not motoring.passes(found, track, voyage.sea, voyage.yacht.motor) {
    panic("a route misuses the engine")
  }

  found
}

fn sail_orders<E>(
  voyage: Voyage,
  start: Fix,
  tack: Tack?,
  orders: [Order],
  watch: fn() fails E,
) -> List<Step> fails E {
  claim if succeeds {
    result.size > 0 and identical(result[0].from, start) and are_joined(result)
  }

  var steps = List<Step>(), fix = start, last_tack = tack
  for order in orders {
    invariant lead(steps, start, fix)

    watch()
    while fix.time < order.until {
      seconds = order.next_step_seconds(voyage, start.time, fix, last_tack)
      step = voyage.sail(fix, last_tack, order.helm, seconds) catch _ {
        panic("the search has sailed these orders")
      }

      steps.push(step)
      (fix, last_tack) = (step.to, step.tack)
    }
  }

  // A boat that goes nowhere still has to be safe where it is.
  if steps.is_empty() {
    steps.push(Step { helm: :heave_to, tack, turn: none, from: start, turned: start, to: start })
  }

  steps
}

// The steps have to be the search's own, and it didn't know when the order would end.
pub fn Order.next_step_seconds(self, voyage: Voyage, departure: Int, fix: Fix, tack: Tack?) -> Int {
  end = min(sailing.end_of_step(departure, fix.time), voyage.sea.forecast_end())
  whole = voyage.sail_to_shift(fix, tack, @helm, end - fix.time)
  min(whole?.to.time else end, @until) - fix.time
}

spec fn passes_through(track: [Fix], steps: [Step]) -> Bool {
  track.size > steps.size > 0
    and identical(track[0], steps[0].from)
    and identical(track[track.size - 1], steps[steps.size - 1].to)
    and every step in steps {
      any fix in track { identical(fix, step.to) }
    }
}

fn fixes(steps: [Step]) -> List<Fix> {
  claim passes_through(result, steps)

  var track: List<Fix> = [steps[0].from]
  for step in steps { track.extend(step.track()[1..]) }
  track
}

// Every Route is made here.
fn describe(voyage: Voyage, steps: [Step], track: [Fix]) -> Route {
  proved require audit.is_safe(voyage.sea, voyage.max_wind, track)
  proved require are_joined(steps) and passes_through(track, steps)

  claim result.shows(track)

  peaks = steps.map(step => peak_wind(voyage, step))
  legs = join_into_legs(steps, peaks)
  end = track[track.size - 1]
  Route {
    track: track.map(waypoint),
    start: waypoint(track[0]),
    end: waypoint(end),
    miles: math.sum_of(legs, leg => leg.miles),
    miles_to_go: end.point.miles_to(voyage.destination),
    tacks: legs.count(leg => leg.turn == :tack),
    gybes: legs.count(leg => leg.turn == :gybe),
    roughest: roughest(steps, peaks),
    engine_seconds: legs.sum(leg => leg.engine_seconds()),
    legs,
  }
}

fn Leg.engine_seconds(self) -> Int {
  if @helm is :motor(_) { @to.time - @from.time } else { 0 }
}

fn waypoint(fix: Fix) -> Waypoint { Waypoint { time: fix.time, position: fix.point.position() } }

fn peak_wind(voyage: Voyage, step: Step) -> Strength {
  track = step.track()
  var peak: Strength = 0
  for i in 1..track.size { peak = max(peak, voyage.peak_wind(track[i - 1], track[i])) }
  peak
}

fn miles_sailed(step: Step) -> F64 {
  track = step.track()
  var miles = 0.0
  for i in 1..track.size { miles += track[i - 1].point.miles_to(track[i].point) }
  miles
}

fn join_into_legs(steps: [Step], peaks: [Strength]) -> List<Leg> {
  proved require steps.size > 0 and are_joined(steps)

  claim run_end_to_end(result, waypoint(steps[0].from), waypoint(steps[steps.size - 1].to))
  claim every leg in result {
    any step in steps { identical(leg.to, waypoint(step.to)) }
  }

  var legs = List<Leg>()
  for i, step in steps {
    invariant if i == 0 {
      legs.is_empty()
    } else {
      run_end_to_end(legs, waypoint(steps[0].from), waypoint(steps[i - 1].to))
    }

    if i == 0 or step.helm != steps[i - 1].helm or step.tack != steps[i - 1].tack {
      from = waypoint(step.from)
      Step { helm, tack, turn, .. } = step
      legs.push(Leg { helm, tack, turn, from, to: from, miles: 0.0, peak_wind: 0.0 })
    }

    edit leg = legs[legs.size - 1]
    leg.to = waypoint(step.to)
    leg.miles += miles_sailed(step)
    leg.peak_wind = max(leg.peak_wind, wind.knots(peaks[i]))
  }

  legs
}

fn roughest(steps: [Step], peaks: [Strength]) -> Stretch {
  worst = peaks.find_max_by(peak => peak) else panic("a route has a step")
  rough = Int(peaks[worst]) - one_knot
  var first = worst, last = worst
  while first > 0 and peaks[first - 1] >= rough { first -= 1 }
  while last + 1 < peaks.size and peaks[last + 1] >= rough { last += 1 }

  Stretch {
    from: waypoint(steps[first].from),
    to: waypoint(steps[last].to),
    peak_wind: wind.knots(peaks[worst]),
  }
}
