// A passage that has been asked for, and the steps that a boat may sail on it.

import ./caution { Caution }
import ./engine
import ./fairway { Fairway }
import ./geo { Bounds, Line, Point }
import ./offing { Rule }
import ./request { Checked, Request, RequestFault }
import ./sailing { Helm, Step, Tack, Tolerance }
import ./sea { Fix, Sea }
import ./wind { Strength, Window }
import ./yacht { Boat, Yacht }

// A helm is never quite on the planned track, so the wind limit also holds this many miles to each
// side of it.
const wind_margin = 0.25

pub type Voyage {
  pub readonly sea: read Sea,
  pub readonly yacht: Yacht,
  pub readonly start: Point,
  pub readonly destination: Point,
  pub readonly max_wind: Strength,

  // The search keeps the offing by the first, and its route is audited by the second.
  pub readonly fairway: Fairway,
  pub readonly offing_rule: Rule,
  pub tolerance: Tolerance = sailing.usual_tolerance,
}
  // Both ends are on the water side of every coast.
  claim not @sea.chart.is_inland(@start) and not @sea.chart.is_inland(@destination)

pub fn Voyage.new(sea: Sea, boat: Boat, request: Request) -> Voyage fails RequestFault {
  // It's the voyage that was asked for.
  claim if succeeds {
    identical(result.sea, sea)
      and sea.point(request.from) == result.start
      and sea.point(request.to) == result.destination
      and wind.knots(result.max_wind) <= request.max_wind + 1e-9
      and identical(engine.motor_of(request.engine), some(result.yacht.motor))
      and result.offing_rule
        == Rule.new(sea.chart, request.offing, result.start, result.destination, request.pilotage)
  }

  // Pilotage is only taken if it's in range, and only blamed if it isn't.
  spec is_in_range =
    0.0 <= request.pilotage.start <= 10.0 and 0.0 <= request.pilotage.destination <= 10.0
  claim if succeeds { is_in_range }
  claim if fails :bad_pilotage { not is_in_range }

  Checked { yacht, max_wind, start, destination } = request.check(sea, boat)
  Voyage {
    sea,
    yacht,
    start,
    destination,
    max_wind,
    fairway: Fairway.new(sea, request.offing, start, destination, request.pilotage),
    offing_rule: Rule.new(sea.chart, request.offing, start, destination, request.pilotage),
  }
}

// Returns the voyage of a boat that takes a caution. Returns none if that doesn't suit the boat, or
// would change nothing.
pub fn Voyage.taking(self, caution: Caution) -> Voyage? {
  claim if result is some(strict) {
    strict.is_as_strict_as(self)
      and strict.offing_rule == match caution {
        :holding_off => @offing_rule.holding_off(@sea.chart)
        :cable_unpiloted => @offing_rule.keeping_a_cable(@sea.chart).without_start_pilotage()
        :cable => @offing_rule.keeping_a_cable(@sea.chart)
        :unpiloted => @offing_rule.without_start_pilotage()
      }
  }

  fairway = try @fairway.taking(caution)
  kept = match caution.keeps {
    :whole_offing => @offing_rule.holding_off(@sea.chart)
    :cable => @offing_rule.keeping_a_cable(@sea.chart)
    :eased_offing => @offing_rule
  }

  offing_rule = if caution.forgoes_pilotage { kept.without_start_pilotage() } else { kept }
  Voyage { ..self, fairway, offing_rule }
}

// It's the same passage, but the offing may be eased less.
pub spec fn Voyage.is_as_strict_as(self, other: Voyage) -> Bool {
  identical(@sea, other.sea)
    and @start == other.start
    and @destination == other.destination
    and @max_wind == other.max_wind
    and identical(@yacht, other.yacht)
    and @offing_rule.is_as_strict_as(other.offing_rule)
}

// Returns the destination, as a boat at a point steers for it.
pub fn Voyage.goal(self, from: Point) -> Point { @sea.seen_from(from, @destination) }

// Why a step can't be sailed.
pub type Obstacle = land | wind | edge_of_forecast

pub fn Voyage.sail(self, from: Fix, tack: Tack?, helm: Helm, seconds: Int) -> Step fails Obstacle {
  step = @sail_blind(from, tack, helm, seconds) else fail :edge_of_forecast
  @check(step)
  step
}

// Sails a step that has yet to be checked. Returns none if it would leave the forecast.
pub fn Voyage.sail_blind(self, from: Fix, tack: Tack?, helm: Helm, seconds: Int) -> Step? {
  tolerance = Tolerance { ..@tolerance, bend: @fairway.bend_allowed(from, @tolerance.bend) }
  sailing.sail(@sea, @yacht, from, tack, helm, seconds, tolerance)
}

// Sails blind too, but ends the step early if the wind shifts across the boat, so that the next
// step begins with the turn.
pub fn Voyage.sail_to_shift(self, from: Fix, tack: Tack?, helm: Helm, seconds: Int) -> Step? {
  var step = try @sail_blind(from, tack, helm, seconds)
  if not step.misses_a_turn(@yacht) { return step }

  // Each shorter step has a better estimate of the time.
  while step.shift is some(time) and time < step.to.time {
    step = try @sail_blind(from, tack, helm, time - from.time)
  }

  step
}

pub fn Voyage.check(self, step: Step) fails Obstacle {
  if step.helm is :motor(_) and not @may_motor(step) { fail :wind }

  var from = step.from
  for to in step.via {
    @check_run(from, to, step.bend)
    from = to
  }

  @check_run(from, step.to, step.bend)
}

// Says whether the wind is light enough for the engine all through a step.
pub fn Voyage.may_motor(self, step: Step) -> Bool {
  var from = step.from
  for to in step.via {
    if not @may_motor_between(from, to) { return false }
    from = to
  }

  @may_motor_between(from, step.to)
}

pub fn Voyage.may_motor_between(self, from: Fix, to: Fix) -> Bool {
  @sea.wind.is_within(@window(from, to, wind_margin), @yacht.motor.max_wind)
}

fn Voyage.check_run(self, from: Fix, to: Fix, bend: F64) fails Obstacle {
  if not @sea.wind.is_within(@window(from, to, wind_margin), @max_wind) { fail :wind }

  // However far the offing is eased, there has to be room for the boat to be off its track.
  track = Line { from: from.point, to: to.point }
  if not @fairway.keeps_offing(track, from.doubt + 2.0 * bend) { fail :land }
}

// Says whether a boat could stray this many miles from a straight run, and still meet no obstacle.
pub fn Voyage.has_room(self, from: Fix, to: Fix, miles: F64) -> Bool {
  track = Line { from: from.point, to: to.point }
  @sea.wind.is_within(@window(from, to, wind_margin + miles), @max_wind)
    and @fairway.has_room(track, miles)
}

// Returns the square that reaches `miles` each way from a fix, for some seconds, if all of it is
// more than `spare` miles from any obstacle.
pub fn Voyage.clearing(self, from: Fix, seconds: Int, miles: F64, spare: F64) -> Window? {
  later = Fix { ..from, time: from.time + seconds }
  to_corner = 1.5 * miles
  if not @has_room(from, later, to_corner + spare) { return none }
  Window {
    start: from.time,
    end: later.time,
    area: from.point.bounds().widened(miles, from.point.narrowing()),
  }
}

// Returns a strength that the wind doesn't pass while the boat goes from one fix to another.
pub fn Voyage.peak_wind(self, from: Fix, to: Fix) -> Strength {
  @sea.wind.peak(@window(from, to, wind_margin))
}

fn Voyage.window(self, from: Fix, to: Fix, margin: F64) -> Window {
  near = Line { from: from.point, to: to.point }.bounds().widened(margin, from.point.narrowing())
  (x, y, is_round) = (@sea.wind.field.x, @sea.wind.field.y, @sea.wind.field.is_round)
  area = Bounds {
    west: if is_round { near.west } else { max(near.west, x.first) },
    east: if is_round { near.east } else { min(near.east, x.last()) },
    south: max(near.south, y.first),
    north: min(near.north, y.last()),
  }

  Window { start: from.time, end: to.time, area }
}
