// Steers a finished route's headings second by second, with no position fixes, as the skipper will.
//
// The search's longer runs are never quite exact, and weather that changes sharply from place to
// place can make a small error grow. So this decides whether a route may be given out.

part proofs/rehearsal

import ./audit
import ./chart
import ./geo { Line, Point, Vector }
import ./route { Route, Waypoint }
import ./sailing { Helm }
import ./sea { Fix, Sea }
import ./voyage { Voyage }
import ./wind { Strength }
import ./yacht { Yacht }

// The promise is 0.05 miles. Half is left for the skipper, whose reckoning isn't exact either.
const max_stray = 0.025

// Looking through the whole chart is slow, so that's done for this many seconds of wake at a time.
const seconds_per_look = 3600

// It has all of a voyage but the offing. The boat feels the weather of the place where it was `lag`
// seconds ago.
type Rehearsal {
  sea: read Sea,
  yacht: read Yacht,
  max_wind: Strength,
  origin: Point,
  route: read Route,
  lag: F64,
}
  claim not @sea.chart.is_inland(@origin)

fn Rehearsal.new(voyage: Voyage, route: Route, lag: F64) -> Rehearsal {
  Rehearsal {
    sea: voyage.sea,
    yacht: voyage.yacht,
    max_wind: voyage.max_wind,
    origin: voyage.start,
    route,
    lag,
  }
}

// A boat that's being steered.
data Trial {
  fix: Fix,
  leg: Int = 0,

  // Where it was a second ago, and its velocity then.
  astern: Point,
  velocity: Vector? = none,
}

// Says whether the boat is safe all the way, and is at each point of the track when promised.
//
// Where errors grow, one boat can pass by luck. So a second one makes a small error all the way, as
// a skipper does who reckons each second from where it began.
pub fn passes<E>(voyage: Voyage, route: Route, watch: fn() fails E) -> Bool fails E {
  claim if succeeds and result {
    steers_well(voyage, route, 0.0) and steers_well(voyage, route, 0.5)
  }

  Rehearsal(voyage, route, 0.0).passes(watch) and Rehearsal(voyage, route, 0.5).passes(watch)
}

// In every second from the route's start to its end, the boat is off the land and within the wind
// limit. It's near each point of the track at that point's time.
pub spec fn steers_well(voyage: Voyage, route: Route, lag: F64) -> Bool {
  Rehearsal(voyage, route, lag).goes_well()
}

spec fn Rehearsal.goes_well(self) -> Bool {
  opaque

  @is_afloat_until(@route.end.time)
    and @is_within_limit_until(@route.end.time)
    and every time in @route.start.time..@route.end.time + 1 { @is_on_the_water_at(time) }
    and every promised in @route.track {
      @fix_at(promised.time) is some(fix) and @is_near(fix, promised)
    }
}

fn Rehearsal.passes<E>(self, watch: fn() fails E) -> Bool fails E {
  claim if succeeds and result { @goes_well() }

  var boat = @start()
  var wake: List<Fix> = [boat.fix]
  for at, promised in @route.track {
    // The wake runs without a break from the last look at the chart up to the boat.
    invariant @is_wake(wake, boat.fix.time) and @is_afloat_until(wake[0].time)
    invariant @is_within_limit_until(boat.fix.time)
    invariant every passed in @route.track[..at] {
      @fix_at(passed.time) is some(fix) and @is_near(fix, passed)
    }

    part = @steer(edit boat, promised.time) else return false
    if not audit.stays_within_limit(@sea, @max_wind, part) { return false }
    if not @is_near(boat.fix, promised) { return false }

    proof stays_within_limit_longer(self, part, boat.fix.time)
    proof wakes_join(self, wake, part, boat.fix.time)
    wake.extend(part[1..])
    if wake.size > seconds_per_look {
      if not audit.stays_afloat(@sea, wake, watch) { return false }
      proof stays_afloat_longer(self, wake, boat.fix.time)
      wake = [boat.fix]
    }
  }

  if boat.fix.time != @route.end.time or not audit.stays_afloat(@sea, wake, watch) { return false }

  proof never_goes_inland(self, boat.fix.time)
  true
}

fn Rehearsal.is_near(self, fix: Fix, promised: Waypoint) -> Bool {
  claim if result {
    fix.time == promised.time
      and @sea.point(promised.position) is some(point)
      and fix.point.miles_to(point) <= 0.025
  }

  place = @sea.point(promised.position) else return false
  fix.time == promised.time and fix.point.miles_to(place) <= max_stray
}

fn Rehearsal.start(self) -> Trial {
  Trial { fix: Fix { time: @route.start.time, point: @origin }, astern: @origin }
}

// Returns where the boat is at each second, or none if it leaves the forecast.
fn Rehearsal.steer(self, edit boat: Trial, until: Int) -> List<Fix>? {
  proved require identical(@boat_at(boat.fix.time), some(boat))

  claim if result is some(wake) {
    identical(@boat_at(boat.fix.time), some(boat))
      and @is_wake(wake, boat.fix.time)
      and wake[0].time == (old boat).fix.time
  }

  var wake: List<Fix> = [boat.fix]
  while boat.fix.time < until {
    invariant identical(@boat_at(boat.fix.time), some(boat))

    boat = try @a_second_later(boat)
    wake.push(boat.fix)
  }

  wake
}

fn Rehearsal.a_second_later(self, boat: Trial) -> Trial? {
  claim if result is some(later) { later.fix.time == boat.fix.time + 1 }

  fix = boat.fix
  var index = boat.leg
  while @route.legs[index].to.time <= fix.time { index += 1 }
  leg = @route.legs[index]
  under_way = leg.from.time + @yacht.turn_seconds(leg.turn)
  helm: Helm = if fix.time < under_way { :heave_to } else { leg.helm }
  felt = Fix { ..fix, point: Line { from: fix.point, to: boat.astern }.part_way(@lag) }
  now = sailing.velocity(@yacht, helm, try @sea.weather(felt))

  // Under one helm, the velocity goes on changing through each second as it did in the one before.
  is_new_helm = fix.time == leg.from.time or fix.time == under_way
  before = if is_new_helm { now } else { boat.velocity else now }
  mean = now.plus(now.minus(before).times(0.5))
  Trial { fix: try sailing.moved(fix, mean, 1), leg: index, astern: fix.point, velocity: now }
}

// The boat that has been steered from the start, with no second left out.
spec fn Rehearsal.boat_at(self, time: Int) -> Trial? {
  claim if result is some(boat) { boat.fix.time == max(time, @route.start.time) }
  decreases time - @route.start.time

  if time <= @route.start.time { return @start() }
  @a_second_later(try @boat_at(time - 1))
}

spec fn Rehearsal.fix_at(self, time: Int) -> Fix? { @boat_at(time)?.fix }

spec fn Rehearsal.is_afloat_until(self, end: Int) -> Bool {
  every time in @route.start.time..end { @is_afloat_at(time) }
}

spec fn Rehearsal.is_afloat_at(self, time: Int) -> Bool {
  @fix_at(time) is some(from)
    and @fix_at(time + 1) is some(to)
    and audit.is_afloat_between(@sea, from, to)
}

spec fn Rehearsal.is_on_the_water_at(self, time: Int) -> Bool {
  @fix_at(time) is some(fix) and not @sea.chart.is_inland(fix.point)
}

spec fn Rehearsal.is_within_limit_until(self, end: Int) -> Bool {
  every time in @route.start.time..end { @is_within_limit_at(time) }
}

spec fn Rehearsal.is_within_limit_at(self, time: Int) -> Bool {
  @fix_at(time) is some(from)
    and @fix_at(time + 1) is some(to)
    and audit.is_within_limit_between(@sea, @max_wind, from, to)
}
