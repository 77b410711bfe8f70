// Steers a finished route's headings second by second, with no position fixes, as the skipper will.
//
// The search's longer runs are never quite exact, and weather that changes sharply from place to
// place can make a small error grow. So this decides whether a route may be given out.

import ./audit
import ./geo { Line, Point, Vector }
import ./route { Leg, Route }
import ./sailing { Helm }
import ./sea { Fix }
import ./voyage { Voyage }

// The promise is 0.05 miles. Half is left for the skipper, whose reckoning isn't exact either.
const max_stray = 0.025

// Looking through the whole chart is slow, so that's done for this many seconds of wake at a time.
const seconds_per_look = 3600

// A boat that's being steered. It feels the weather of the place where it was `lag` seconds ago.
type Trial {
  lag: F64,
  fix: Fix,

  // Where it was a second ago, and its velocity then, unless the helm has changed since.
  astern: Point,
  velocity: Vector? = none,
}

// Says whether the boat is safe all the way, and is at each point of the track when promised.
//
// Where errors grow, one boat can pass by luck. So a second one makes a small error all the way, as
// a skipper does who reckons each second from where it began.
pub fn passes(voyage: Voyage, route: Route) -> Bool {
  passes_with_lag(voyage, route, 0.0) and passes_with_lag(voyage, route, 0.5)
}

fn passes_with_lag(voyage: Voyage, route: Route, lag: F64) -> Bool {
  start = Fix { time: route.start.time, point: voyage.start.point }
  var boat = Trial { lag, fix: start, astern: start.point }, leg = 0
  var wake: List<Fix> = [start]
  for promised in route.track[1..] {
    while route.legs[leg].to.time < promised.time { leg += 1 }
    part = boat.steer(voyage, route.legs[leg], promised.time) else return false
    if not audit.stays_within_limit(voyage.sea, voyage.max_wind, part) { return false }

    place = voyage.sea.point(promised.position) else panic("a route is on the globe")
    if boat.fix.point.miles_to(place) > max_stray { return false }

    wake.extend(part[1..])
    if wake.size > seconds_per_look {
      if not audit.stays_afloat(voyage.sea, wake) { return false }
      wake = [boat.fix]
    }
  }

  audit.stays_afloat(voyage.sea, wake)
}

// Returns where the boat is at each second of part of a leg, or none if it leaves the forecast.
fn Trial.steer(edit self, voyage: Voyage, leg: Leg, until: Int) -> List<Fix>? {
  under_way = leg.from.time + voyage.yacht.turn_seconds(leg.turn)
  var wake: List<Fix> = [@fix]
  while @fix.time < until {
    if @fix.time == leg.from.time or @fix.time == under_way { @velocity = none }
    helm: Helm = if @fix.time < under_way { :heave_to } else { leg.helm }
    felt = Fix { ..@fix, point: Line { from: @fix.point, to: @astern }.part_way(@lag) }
    now = sailing.velocity(voyage.yacht, helm, try voyage.sea.weather(felt))

    // Through each second, the velocity goes on changing as it did in the one before.
    mean = now.plus(now.minus(@velocity else now).times(0.5))
    (@astern, @velocity) = (@fix.point, now)
    @fix = try sailing.moved(@fix, mean, 1)
    wake.push(@fix)
  }

  wake
}
