// Plans a yacht's passage through changing wind and current, for a chart plotter's C firmware.
//
// Make a Sea from the forecasts and coasts, and then call `plan` or `replan`. Times are in seconds
// since 1970, speeds in knots, distances in nautical miles and headings in degrees true.

part promises

import ./src/advice { Advice, Showing }
import ./src/audit
import ./src/caution { Caution }
import ./src/guide { Guide }
import ./src/motoring
import ./src/rehearsal
import ./src/request { Request, RequestFault }
import ./src/route { Order, Route }
import ./src/sailing { Tack }
import ./src/sea { Fix, Sea }
import ./src/search { Allowance }
import ./src/surveyor
import ./src/voyage { Voyage }
import ./src/yacht { Boat }

pub type Outcome =
  // The route ends within a tenth of a mile of the destination.
  | arrives(Route)
  // No route was found that arrives before the forecast ends. This one runs until then, and ends
  // about as near to the destination by water as any did.
  | outlasts_forecast(Route)
  // Every route that was tried ran into too much wind, land or the edge of the forecast. Or the
  // weather changes so sharply that the headings wouldn't do as they promised.
  | no_safe_route
  // The wind at the start is already over the limit.
  | too_windy_to_start
  // The departure is before the forecast begins, or after it ends.
  | not_forecast
  // Land and the offing leave no way between the ends inside the forecasts, whatever the weather.
  | no_way_by_water

pub data Passage { departure: Int, outcome: Outcome }

pub data Plan {
  // One for each departure, in the order that they were given.
  passages: List<Passage>,

  // It's none if no passage arrives.
  advice: Advice?,
}

pub data Progress {
  // The index of the departure that's being planned.
  passage: Int,

  // The time that the front has reached, and how near its nearest boat is to the destination. That
  // boat may not be on the route that's given.
  time: Int,
  miles_to_go: F64,
}

pub type Problem = bad_request(RequestFault) | canceled

// Finds the fastest route for each departure time. `keep_going` is called for each hour that the
// front grows, and again and again with one of those while the ways are surveyed or a route is
// checked. If it returns false, the call fails as `canceled`. With an engine, each departure is
// searched under sail and then again, so its progress starts over.
export fn plan(
  sea: Sea,
  boat: Boat,
  request: Request,
  departures: [Int],
  keep_going: fn(Progress) -> Bool,
) -> Plan fails Problem {
  // After a cancel the firmware isn't asked again, and the call fails. Nothing else cancels it.
  claim before ask(_, _) { not ask returned false }
  claim (fails :canceled) == (ask returned false)

  // A plan is whole: each departure has its passage.
  claim if succeeds {
    result.passages.map(passage => passage.departure) == departures
  }

  // Each outcome is true, and each route has passed its audits and its rehearsal.
  claim if succeeds {
    Voyage.new(sea, boat, request) returns asked and every passage in result.passages {
      is_truthful(passage.outcome, asked, passage.departure)
    }
  }

  // Each departure is searched under sail. An engine never loses that arrival, or makes it later.
  claim if succeeds {
    every i in 0..result.passages.size {
      if was_searched(result.passages[i].outcome) {
        any sail(departure: departure) returned _ { departure.passage == i }
      }
    }
  }

  claim if succeeds {
    every sail(guide: guide, departure: departure) returned sailed {
      result.passages.get(departure.passage) is some(given)
        and is_no_worse(given.outcome, sailed, guide)
    }
  }

  // There's advice whenever a passage arrives, and it names the best ones.
  claim if succeeds {
    (result.advice is not none) == result.passages.any(passage => passage.outcome is :arrives(_))
  }

  claim if succeeds and result.advice is some(named) { names_the_best(named, result.passages) }

  voyage = Voyage.new(sea, boat, request) catch fault { fail Problem.bad_request(fault) }
  prove Voyage.new(sea, boat, request) returns asked and identical(asked, voyage)
  var passages = List<Passage>(), ways: Ways = :unknown
  for index, time in departures {
    invariant every passage in passages { is_truthful(passage.outcome, voyage, passage.departure) }

    departure = Departure { passage: index, time, tack: none }
    outcome = depart(voyage, departure, edit ways, keep_going)
    passages.push(Passage { departure: time, outcome })
  }

  Plan { advice: advice.advise(passages.map(showing)), passages }
}

// Finds the fastest route for a boat that's under way. It's at `request.from` at the time `now`,
// and has to pay for a turn if the route begins on the other tack. It only does if it needs to, or
// clearly gains by it.
//
// It first tries to keep more from land around the boat than a plan would, and gives that up by
// stages until a route arrives. A boat that's at least half its offing from land keeps the whole
// offing, or the room that it has if that's less. Any boat keeps 0.1 miles, or the room that it has
// if that's less, and gives that up last of all. README.md has the stages.
export fn replan(
  sea: Sea,
  boat: Boat,
  request: Request,
  now: Int,
  tack: Tack?,
  keep_going: fn(Progress) -> Bool,
) -> Outcome fails Problem {
  // After a cancel the firmware isn't asked again, and the call fails. Nothing else cancels it.
  claim before ask(_, _) { not ask returned false }
  claim (fails :canceled) == (ask returned false)

  // The outcome is true, and its route has passed its audits and its rehearsal.
  claim if succeeds {
    Voyage.new(sea, boat, request) returns asked and is_truthful(result, asked, now)
  }

  // The way is searched under sail. An engine never loses that arrival, or makes it later.
  claim if succeeds and was_searched(result) { sail returned _ }
  claim if succeeds {
    every sail returned sailed { arrives_no_later(result, sailed) }
  }

  // It isn't given up without trying the eased offing under sail.
  claim if succeeds and result is :outlasts_forecast(_) | :no_safe_route {
    Voyage.new(sea, boat, request) returns asked
      and any sail(searched) returned _ { identical(searched, asked) }
  }

  // Nothing is given away until all that would give away less has been tried.
  claim before keep_to(caution: caution) {
    every other: Caution {
      if gives_away(other) < gives_away(caution) { keep_to(caution: other) returned _ }
    }
  }

  claim before ease {
    every caution: Caution { keep_to(caution: caution) returned _ }
  }

  // A cautious route that arrives is never passed over.
  claim if succeeds {
    every keep_to returned found {
      if found is some(outcome) and outcome is :arrives(_) { identical(result, outcome) }
    }
  }

  // Any other only loses to an arrival, to no way by water, or to a more cautious route.
  claim if succeeds {
    every keep_to(caution: caution) returned found {
      if found is some(outcome) and not is_given_unless_late(outcome, result) {
        has_a_route_before(gives_away(caution))
      }
    }
  }

  voyage = Voyage.new(sea, boat, request) catch fault { fail Problem.bad_request(fault) }
  departure = Departure { passage: 0, time: now, tack }

  // No caution may cost an arrival, even one that's only just in time.
  var most_cautious: Outcome? = none
  for tried, caution in Caution.all {
    invariant ask never returned false
    invariant none_has_arrived(tried, most_cautious)
    invariant if most_cautious is some(first) { is_truthful(first, voyage, now) }

    outcome = keep_to(voyage, caution, departure, keep_going) else continue
    if outcome is :arrives(_) { return outcome }
    if most_cautious is none { most_cautious = outcome }
  }

  eased = ease(voyage, departure, keep_going)
  if eased is :arrives(_) | :no_way_by_water { eased } else { most_cautious else eased }
}

// Returns the outcome for a boat that takes a caution, if that suits it and has a route.
fn keep_to(
  voyage: Voyage,
  caution: Caution,
  departure: Departure,
  keep_going: fn(Progress) -> Bool,
) -> Outcome? {
  claim before ask(_, _) { not ask returned false }
  claim (fails :canceled) == (ask returned false)

  // The route has passed the audit of the stricter offing too.
  claim if succeeds and result is some(outcome) {
    is_truthful(outcome, voyage, departure.time)
      and voyage.taking(caution) is some(strict)
      and is_truthful(outcome, strict, departure.time)
  }

  // It's searched under sail, and no arrival under sail is dropped.
  claim if succeeds and result is some(outcome) {
    outcome is :arrives(_) | :outlasts_forecast(_) and sail returned _
  }

  claim if succeeds {
    every sail returned sailed { arrives_no_later(result, sailed) }
  }

  strict = try voyage.taking(caution)
  var ways: Ways = :unknown
  outcome = depart(strict, departure, edit ways, keep_going)
  proof is_truthful_when_eased(outcome, strict, voyage, departure.time)
  if outcome is :arrives(_) | :outlasts_forecast(_) { outcome } else { none }
}

// A replan's last resort is the offing that a plan would keep.
fn ease(voyage: Voyage, departure: Departure, keep_going: fn(Progress) -> Bool) -> Outcome {
  claim before ask(_, _) { not ask returned false }

  var ways: Ways = :unknown
  depart(voyage, departure, edit ways, keep_going)
}

// `passage` is the index that its progress gives. Only a boat that's under way has a tack.
data Departure { passage: Int, time: Int, tack: Tack? }

fn Departure.start(self, voyage: Voyage) -> Fix { Fix { time: @time, point: voyage.start } }

fn Departure.progress(self, voyage: Voyage) -> Progress {
  miles_to_go = voyage.start.miles_to(voyage.destination)
  Progress { passage: @passage, time: @time, miles_to_go }
}

// The ways by water are the same for each departure, so they're only surveyed for the first.
type Ways = unknown | shut | open(Guide)

fn depart(
  voyage: Voyage,
  departure: Departure,
  edit ways: Ways,
  keep_going: fn(Progress) -> Bool,
) -> Outcome {
  from voyage

  claim before ask(_, _) { not ask returned false }
  claim (fails :canceled) == (ask returned false)
  claim if succeeds { is_truthful(result, voyage, departure.time) }

  if refusal(voyage, departure.start(voyage)) is some(outcome) { return outcome }
  if ways is :unknown {
    found = find_guide(voyage, departure.progress(voyage), keep_going)
    ways = if found is some(guide) { :open(guide) } else { :shut }
  }

  :open(guide) = ways else return :no_way_by_water
  sailed = sail(voyage, guide, departure, keep_going)
  try_engine(voyage, guide, departure, sailed, keep_going)
}

// Searches as if the boat had no engine.
fn sail(
  voyage: Voyage,
  guide: Guide,
  departure: Departure,
  keep_going: fn(Progress) -> Bool,
) -> Outcome {
  claim before ask(_, _) { not ask returned false }
  claim (fails :canceled) == (ask returned false)
  claim if succeeds { is_truthful_under_way(result, voyage, departure.time) }

  find_route(voyage, guide, departure, search.under_sail, keep_going)
}

// Searches again with the engine, and returns the outcome under sail unless that does better. The
// two searches prune differently, so the second alone might miss a way that the first found.
fn try_engine(
  voyage: Voyage,
  guide: Guide,
  departure: Departure,
  sailed: Outcome,
  keep_going: fn(Progress) -> Bool,
) -> Outcome {
  proved require is_truthful_under_way(sailed, voyage, departure.time)

  claim before ask(_, _) { not ask returned false }
  claim (fails :canceled) == (ask returned false)
  claim if succeeds { is_truthful_under_way(result, voyage, departure.time) }
  claim if succeeds { is_no_worse(result, sailed, guide) }

  fuel = voyage.yacht.motor.fuel
  if fuel == 0 { return sailed }

  deadline = if sailed is :arrives(found) { some(found.end.time) } else { none }
  motored = find_route(voyage, guide, departure, Allowance { fuel, deadline }, keep_going)
  if is_better(motored, sailed, guide) { motored } else { sailed }
}

// If the outcomes are of one kind, a route that doesn't motor is only better by a chance of
// pruning.
fn is_better(motored: Outcome, sailed: Outcome, guide: Guide) -> Bool {
  match (motored, sailed) {
    (:arrives(new), :arrives(kept)) => new.engine_seconds > 0 and new.end.time < kept.end.time
    (:outlasts_forecast(new), :outlasts_forecast(kept)) =>
      new.engine_seconds > 0 and miles_by_water(new, guide) < miles_by_water(kept, guide)
    (:arrives(_), _) | (:outlasts_forecast(_), :no_safe_route) => true
    else => false
  }
}

fn miles_by_water(found: Route, guide: Guide) -> F64 {
  guide.miles_from(
    guide.survey.voyage.sea.point(found.end.position) else panic("it's on the globe")
  )
}

fn refusal(voyage: Voyage, start: Fix) -> Outcome? {
  if not voyage.sea.covers(start) { return :not_forecast }
  if voyage.peak_wind(start, start) > voyage.max_wind { :too_windy_to_start } else { none }
}

fn find_route(
  voyage: Voyage,
  guide: Guide,
  departure: Departure,
  allowance: Allowance,
  keep_going: fn(Progress) -> Bool,
) -> Outcome {
  claim before ask(_, _) { not ask returned false }
  claim (fails :canceled) == (ask returned false)
  claim if succeeds { is_truthful_under_way(result, voyage, departure.time) }

  var progress = departure.progress(voyage)

  // If the headings don't do as they promise, the search is made again with more care.
  var attempt = voyage
  for tolerance in [sailing.usual_tolerance, sailing.fine_tolerance] {
    attempt.tolerance = tolerance
    orders = find_orders(attempt, guide, departure, allowance, edit progress, keep_going) else break
    found = follow(attempt, departure, orders, progress, keep_going)
    if not rehearse(voyage, found, progress, keep_going) { continue }

    // The outcome is read from the finished route, and not taken on the search's word.
    if audit.has_arrived(voyage.sea, found.end.position, voyage.destination) {
      return :arrives(found)
    }

    if found.end.time != voyage.sea.forecast_end() { panic("a route stops short") }
    return :outlasts_forecast(found)
  }

  :no_safe_route
}

// These four only add the progress to a call. They repeat what their callers need to know of it,
// which makes those proofs many times quicker.
fn find_guide(voyage: Voyage, progress: Progress, keep_going: fn(Progress) -> Bool) -> Guide? {
  claim before ask(_, _) { not ask returned false }
  claim (fails :canceled) == (ask returned false)

  surveyor.make_guide(voyage, () => report(keep_going, progress))
}

fn find_orders(
  voyage: Voyage,
  guide: Guide,
  departure: Departure,
  allowance: Allowance,
  edit progress: Progress,
  keep_going: fn(Progress) -> Bool,
) -> List<Order>? {
  claim before ask(_, _) { not ask returned false }
  claim (fails :canceled) == (ask returned false)

  search.search(voyage, guide, departure.start(voyage), departure.tack, (time, miles_to_go) => {
    progress = Progress { ..progress, time, miles_to_go }
    report(keep_going, progress)
  }, allowance)
}

fn follow(
  voyage: Voyage,
  departure: Departure,
  orders: [Order],
  progress: Progress,
  keep_going: fn(Progress) -> Bool,
) -> Route {
  claim before ask(_, _) { not ask returned false }
  claim (fails :canceled) == (ask returned false)
  claim if succeeds {
    result.is_audited(voyage.sea, voyage.max_wind, voyage.offing_rule, departure.start(voyage))
      and motoring.is_audited(result, voyage.sea, voyage.yacht.motor)
  }

  start = departure.start(voyage)
  route.follow(voyage, start, departure.tack, orders, () => report(keep_going, progress))
}

fn rehearse(
  voyage: Voyage,
  found: Route,
  progress: Progress,
  keep_going: fn(Progress) -> Bool,
) -> Bool {
  claim before ask(_, _) { not ask returned false }
  claim (fails :canceled) == (ask returned false)
  claim if succeeds and result {
    rehearsal.steers_well(voyage, found, 0.0) and rehearsal.steers_well(voyage, found, 0.5)
  }

  rehearsal.passes(voyage, found, () => report(keep_going, progress))
}

fn report(keep_going: fn(Progress) -> Bool, progress: Progress) {
  if not ask(keep_going, progress) { fail Problem.canceled }
}

// Claims can't name a callback's calls, so they all go through here.
fn ask(keep_going: fn(Progress) -> Bool, progress: Progress) -> Bool { keep_going(progress) }

fn showing(passage: Passage) -> Showing? {
  :arrives(found) = passage.outcome else return none
  Showing {
    departure: passage.departure,
    arrival: found.end.time,
    peak_wind: found.roughest.peak_wind,
    engine_seconds: found.engine_seconds,
  }
}
