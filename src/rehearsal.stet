// Steers a finished route's headings second by second, with no position fixes, as the skipper will.
//
// The search's longer runs are never quite exact, and weather that changes sharply from place to
// place can make a small error grow. So this decides whether a route may be given out.

import ./audit
import ./geo { Vector }
import ./route { Leg, Route }
import ./sailing { Helm }
import ./sea { Fix }
import ./voyage { Voyage }

// The promise is 0.05 miles. Half is left for the skipper, whose reckoning isn't exact either.
const max_stray = 0.025

// Looking through the whole chart is slow, so that's done for this many seconds of wake at a time.
const seconds_per_look = 3600

// Says whether the boat is safe all the way, and is at each point of the track when promised.
pub fn passes(voyage: Voyage, route: Route) -> Bool {
  var boat = Fix { time: route.start.time, point: voyage.start.point }, leg = 0
  var wake: List<Fix> = [boat]
  for promised in route.track[1..] {
    while route.legs[leg].to.time < promised.time { leg += 1 }
    part = steer(voyage, route.legs[leg], boat, promised.time) else return false
    if not audit.stays_within_limit(voyage.sea, voyage.max_wind, part) { return false }

    boat = part[part.size - 1]
    place = voyage.sea.point(promised.position) else panic("a route is on the globe")
    if boat.point.miles_to(place) > max_stray { return false }

    wake.extend(part[1..])
    if wake.size > seconds_per_look {
      if not audit.stays_afloat(voyage.sea, wake) { return false }
      wake = [boat]
    }
  }

  audit.stays_afloat(voyage.sea, wake)
}

// Returns where the boat is at each second of part of a leg, or none if it leaves the forecast.
fn steer(voyage: Voyage, leg: Leg, from: Fix, until: Int) -> List<Fix>? {
  under_way = leg.from.time + voyage.yacht.turn_seconds(leg.turn)
  var wake: List<Fix> = [from], boat = from, before: Vector? = none
  while boat.time < until {
    helm: Helm = if boat.time < under_way { :heave_to } else { leg.helm }
    now = sailing.velocity(voyage.yacht, helm, try voyage.sea.weather(boat))

    // Through each second, the velocity goes on changing as it did in the one before.
    boat = try sailing.moved(boat, now.plus(now.minus(before else now).times(0.5)), 1)
    before = if boat.time == under_way { none } else { now }
    wake.push(boat)
  }

  wake
}
