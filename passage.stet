// Plans a yacht's passage through changing wind and current, for a chart plotter's C firmware.
//
// Make a Sea from the forecasts and coasts, and then call `plan` or `replan`. Times are in seconds
// since 1970, speeds in knots, distances in nautical miles and headings in degrees true.

part promises

import ./src/advice { Advice, Showing }
import ./src/audit
import ./src/guide { Guide, survey_ways }
import ./src/motoring
import ./src/rehearsal
import ./src/route { Order, Route }
import ./src/sailing { Tack }
import ./src/sea { Fix, Sea }
import ./src/search { Allowance }
import ./src/voyage { Request, RequestFault, Voyage }
import ./src/yacht { Boat }

pub type Outcome =
  // The route ends within a tenth of a mile of the destination.
  | arrives(Route)
  // No route was found that arrives before the forecast ends. This one runs until then, and ends
  // about as near to the destination by water as any did.
  | outlasts_forecast(Route)
  // Every route that was tried ran into too much wind, land or the edge of the forecast. Or the
  // weather changes so sharply that the headings wouldn't do as they promised.
  | no_safe_route
  // The wind at the start is already over the limit.
  | too_windy_to_start
  // The departure is before the forecast begins, or after it ends.
  | not_forecast
  // Land and the offing leave no way between the ends inside the forecasts, whatever the weather.
  | no_way_by_water

pub data Passage { departure: Int, outcome: Outcome }

pub data Plan {
  // One for each departure, in the order that they were given.
  passages: List<Passage>,

  // It's none if no passage arrives.
  advice: Advice?,
}

pub data Progress {
  // The index of the departure that's being planned.
  passage: Int,

  // The time that the front has reached, and how near it has come to the destination.
  time: Int,
  miles_to_go: F64,
}

pub type Problem = bad_request(RequestFault) | canceled

// Finds the fastest route for each departure time. `keep_going` is called for each hour that the
// front grows, and again and again with one of those while the ways are surveyed or a route is
// checked. If it returns false, the call fails as `canceled`. With an engine, each departure is
// searched under sail and then again, so its progress starts over.
export fn plan(
  sea: Sea,
  boat: Boat,
  request: Request,
  departures: [Int],
  keep_going: fn(Progress) -> Bool,
) -> Plan fails Problem {
  // After a cancel the firmware isn't asked again, and the call fails. Nothing else cancels it.
  claim before ask(_, _) { not ask returned false }
  claim (fails :canceled) == (ask returned false)

  // A plan is whole: each departure has its passage.
  claim if succeeds {
    result.passages.map(passage => passage.departure) == departures
  }

  // Each outcome is true, and each route has passed its audits and its rehearsal.
  claim if succeeds {
    Voyage.new(sea, boat, request) returns asked and every passage in result.passages {
      is_truthful(passage.outcome, asked, passage.departure)
    }
  }

  // Each departure is searched under sail. An engine never loses that arrival, or makes it later.
  claim if succeeds {
    every i in 0..result.passages.size {
      if was_searched(result.passages[i].outcome) { sail(passage: i) returned _ }
    }
  }

  claim if succeeds {
    every sail(_, _, guide, passage, _, _, _) returned sailed {
      result.passages.get(passage) is some(given) and is_no_worse(given.outcome, sailed, guide)
    }
  }

  // There's advice whenever a passage arrives, and it names the best ones.
  claim if succeeds {
    (result.advice is not none) == result.passages.any(passage => passage.outcome is :arrives(_))
  }

  claim if succeeds and result.advice is some(named) { names_the_best(named, result.passages) }

  voyage = Voyage.new(sea, boat, request) catch fault { fail Problem.bad_request(fault) }
  prove Voyage.new(sea, boat, request) returns asked and identical(asked, voyage)
  var passages = List<Passage>(), ways: Ways = :unknown
  for index, departure in departures {
    invariant every passage in passages { is_truthful(passage.outcome, voyage, passage.departure) }

    passages.push(Passage {
      departure,
      outcome: depart(voyage, index, departure, none, edit ways, keep_going),
    })
  }

  Plan { advice: advice.advise(passages.map(showing)), passages }
}

// Finds the fastest route for a boat that's under way. It's at `request.from` at the time `now`,
// and has to pay for a turn if the route begins on the other tack. It only does if it needs to, or
// clearly gains by it.
//
// A boat that's at least half its offing from land keeps the whole offing, or the room that it has
// if that's less. It's only eased around that boat if no way on is found like that, and it only
// uses the start's pilotage if that isn't enough either. Any boat keeps 0.1 miles, or the room that
// it has if that's less, and gives that up last of all.
export fn replan(
  sea: Sea,
  boat: Boat,
  request: Request,
  now: Int,
  tack: Tack?,
  keep_going: fn(Progress) -> Bool,
) -> Outcome fails Problem {
  // After a cancel the firmware isn't asked again, and the call fails. Nothing else cancels it.
  claim before ask(_, _) { not ask returned false }
  claim (fails :canceled) == (ask returned false)

  // The outcome is true, and its route has passed its audits and its rehearsal.
  claim if succeeds {
    Voyage.new(sea, boat, request) returns asked and is_truthful(result, asked, now)
  }

  // The way is searched under sail. An engine never loses that arrival, or makes it later.
  claim if succeeds and was_searched(result) { sail returned _ }
  claim if succeeds {
    every sail(_, _, _, _, _, _, _) returned sailed {
      if sailed is :arrives(kept) {
        result is :arrives(found) and found.end.time <= kept.end.time
      }
    }
  }

  // It isn't given up without trying the eased offing under sail.
  claim if succeeds and result is :outlasts_forecast(_) | :no_safe_route {
    any sail(asked, searched, _, _, _, _, _) returned _ { identical(searched, asked) }
  }

  // A route that holds off is only passed over if it doesn't arrive, and an eased one does.
  claim if succeeds {
    every hold_off(_, _, _, _) returned held {
      if held is some(outcome) { is_given_unless_late(outcome, result) }
    }
  }

  // The same goes for one that keeps a cable, if there's none that holds off.
  claim before forgo_pilotage(_, _, _, _) { keep_a_cable returned _ }
  claim if succeeds and hold_off returned none {
    every keep_a_cable(_, _, _, _) returned wary {
      if wary is some(outcome) { is_given_unless_late(outcome, result) }
    }
  }

  // Even if there is, an arrival that keeps a cable is never passed over.
  claim if succeeds {
    every keep_a_cable(_, _, _, _) returned wary {
      if wary is some(outcome) and outcome is :arrives(_) { identical(result, outcome) }
    }
  }

  // The start's pilotage is a last resort. A route that arrives without it is never passed over.
  claim before depart(_, _, _, _, _, _) { forgo_pilotage returned _ }
  claim if succeeds {
    every forgo_pilotage(_, _, _, _) returned forgone {
      if forgone is some(outcome) and outcome is :arrives(_) { identical(result, outcome) }
    }
  }

  voyage = Voyage.new(sea, boat, request) catch fault { fail Problem.bad_request(fault) }
  held = hold_off(voyage, now, tack, keep_going)
  if held is some(outcome) and outcome is :arrives(_) { return outcome }

  // Holding off mustn't cost an arrival, even one that's only just in time.
  wary = keep_a_cable(voyage, now, tack, keep_going)
  if wary is some(outcome) and outcome is :arrives(_) { return outcome }

  forgone = forgo_pilotage(voyage, now, tack, keep_going)
  if forgone is some(outcome) and outcome is :arrives(_) { return outcome }

  var ways: Ways = :unknown
  eased = depart(voyage, 0, now, tack, edit ways, keep_going)
  if eased is :arrives(_) | :no_way_by_water {
    eased
  } else {
    held else wary else forgone else eased
  }
}

// Returns the outcome for a boat that doesn't ease its offing, if that has a route.
fn hold_off(voyage: Voyage, now: Int, tack: Tack?, keep_going: fn(Progress) -> Bool) -> Outcome? {
  claim before ask(_, _) { not ask returned false }
  claim (fails :canceled) == (ask returned false)
  claim if succeeds and result is some(outcome) {
    is_truthful(outcome, voyage, now)
      and voyage.holding_off() is some(held)
      and keeps_offing(outcome, held, Fix { time: now, point: voyage.start.point })
  }

  keep_to(voyage, try voyage.holding_off(), now, tack, keep_going)
}

// Each replan would take the boat for one at its berth, and give away half of its room. This
// returns the outcome for a boat that keeps a cable, if that has a route. At sea, it first does
// without the start's pilotage.
fn keep_a_cable(
  voyage: Voyage,
  now: Int,
  tack: Tack?,
  keep_going: fn(Progress) -> Bool,
) -> Outcome? {
  claim before ask(_, _) { not ask returned false }
  claim (fails :canceled) == (ask returned false)
  claim if succeeds and result is some(outcome) {
    is_truthful(outcome, voyage, now)
      and voyage.keeping_a_cable() is some(wary)
      and keeps_offing(outcome, wary, Fix { time: now, point: voyage.start.point })
  }

  wary = try voyage.keeping_a_cable()
  forgone = if wary.forgoing_pilotage() is some(strict) {
    found = keep_to(voyage, strict, now, tack, keep_going)
    proof keeps_offing_when_eased(found, strict, wary, Fix { time: now, point: voyage.start.point })
    found
  } else {
    none
  }

  if forgone is some(:arrives(_)) { return forgone }
  piloted = keep_to(voyage, wary, now, tack, keep_going)
  if piloted is some(:arrives(_)) { piloted } else { forgone else piloted }
}

// A replan's start is wherever the boat is, so its pilotage would follow the boat out to sea. This
// returns the outcome for a boat at sea that does without it, if that has a route.
fn forgo_pilotage(
  voyage: Voyage,
  now: Int,
  tack: Tack?,
  keep_going: fn(Progress) -> Bool,
) -> Outcome? {
  claim before ask(_, _) { not ask returned false }
  claim (fails :canceled) == (ask returned false)
  claim if succeeds and result is some(outcome) {
    is_truthful(outcome, voyage, now)
      and voyage.forgoing_pilotage() is some(forgone)
      and keeps_offing(outcome, forgone, Fix { time: now, point: voyage.start.point })
  }

  keep_to(voyage, try voyage.forgoing_pilotage(), now, tack, keep_going)
}

// Returns the outcome for a boat that keeps a stricter offing than it has to, if that has a route.
fn keep_to(
  voyage: Voyage,
  strict: Voyage,
  now: Int,
  tack: Tack?,
  keep_going: fn(Progress) -> Bool,
) -> Outcome? {
  proved require strict.is_as_strict_as(voyage)

  claim before ask(_, _) { not ask returned false }
  claim (fails :canceled) == (ask returned false)
  claim if succeeds and result is some(outcome) {
    is_truthful(outcome, voyage, now)
      and keeps_offing(outcome, strict, Fix { time: now, point: voyage.start.point })
  }

  start = Fix { time: now, point: voyage.start.point }
  if refusal(voyage, start) is not none { return none }

  // A boat that's shut in would outlast the forecast, and that's no way on.
  guide = try survey(strict, at_departure(voyage, 0, start), keep_going)
  sailed = sail(voyage, strict, guide, 0, start, tack, keep_going)
  outcome = try_engine(voyage, strict, guide, sailed, 0, start, tack, keep_going)
  if outcome is :no_safe_route { none } else { outcome }
}

// The ways by water are the same for each departure, so they're only surveyed for the first.
type Ways = unknown | shut | open(Guide)

fn depart(
  voyage: Voyage,
  passage: Int,
  departure: Int,
  tack: Tack?,
  edit ways: Ways,
  keep_going: fn(Progress) -> Bool,
) -> Outcome {
  from voyage

  claim before ask(_, _) { not ask returned false }
  claim (fails :canceled) == (ask returned false)
  claim if succeeds { is_truthful(result, voyage, departure) }

  start = Fix { time: departure, point: voyage.start.point }
  if refusal(voyage, start) is some(outcome) { return outcome }
  if ways is :unknown {
    found = survey(voyage, at_departure(voyage, passage, start), keep_going)
    ways = if found is some(guide) { :open(guide) } else { :shut }
  }

  :open(guide) = ways else return :no_way_by_water
  sailed = sail(voyage, voyage, guide, passage, start, tack, keep_going)
  try_engine(voyage, voyage, guide, sailed, passage, start, tack, keep_going)
}

// Searches as if the boat had no engine.
fn sail(
  voyage: Voyage,
  searched: Voyage,
  guide: Guide,
  passage: Int,
  start: Fix,
  tack: Tack?,
  keep_going: fn(Progress) -> Bool,
) -> Outcome {
  proved require start.point == voyage.start.point, searched.is_as_strict_as(voyage)

  claim before ask(_, _) { not ask returned false }

  find_route(voyage, searched, guide, search.under_sail, passage, start, tack, keep_going)
}

// Searches again with the engine, and returns the outcome under sail unless that does better. The
// two searches prune differently, so the second alone might miss a way that the first found.
fn try_engine(
  voyage: Voyage,
  searched: Voyage,
  guide: Guide,
  sailed: Outcome,
  passage: Int,
  start: Fix,
  tack: Tack?,
  keep_going: fn(Progress) -> Bool,
) -> Outcome {
  proved require start.point == voyage.start.point, searched.is_as_strict_as(voyage)
  proved require is_truthful_under_way(sailed, voyage, start), keeps_offing(sailed, searched, start)

  claim before ask(_, _) { not ask returned false }
  claim (fails :canceled) == (ask returned false)
  claim if succeeds { is_truthful_under_way(result, voyage, start) }
  claim if succeeds {
    keeps_offing(result, searched, start) and is_no_worse(result, sailed, guide)
  }

  fuel = voyage.yacht.motor.fuel
  if fuel == 0 { return sailed }

  deadline = if sailed is :arrives(found) { some(found.end.time) } else { none }
  motored = find_route(
    voyage,
    searched,
    guide,
    Allowance { fuel, deadline },
    passage,
    start,
    tack,
    keep_going,
  )
  if is_better(motored, sailed, guide) { motored } else { sailed }
}

// If the outcomes are of one kind, a route that doesn't motor is only better by a chance of
// pruning.
fn is_better(motored: Outcome, sailed: Outcome, guide: Guide) -> Bool {
  match (motored, sailed) {
    (:arrives(new), :arrives(kept)) => new.engine_seconds > 0 and new.end.time < kept.end.time
    (:outlasts_forecast(new), :outlasts_forecast(kept)) =>
      new.engine_seconds > 0 and miles_by_water(new, guide) < miles_by_water(kept, guide)
    (:arrives(_), _) | (:outlasts_forecast(_), :no_safe_route) => true
    else => false
  }
}

fn miles_by_water(found: Route, guide: Guide) -> F64 {
  guide.miles_from(
    guide.survey.voyage.sea.point(found.end.position) else panic("it's on the globe")
  )
}

fn refusal(voyage: Voyage, start: Fix) -> Outcome? {
  if not voyage.sea.covers(start) { return :not_forecast }
  if voyage.peak_wind(start, start) > voyage.max_wind { :too_windy_to_start } else { none }
}

fn at_departure(voyage: Voyage, passage: Int, start: Fix) -> Progress {
  Progress {
    passage,
    time: start.time,
    miles_to_go: start.point.miles_to(voyage.destination.point),
  }
}

// The route keeps the offing of `searched`.
fn find_route(
  voyage: Voyage,
  searched: Voyage,
  guide: Guide,
  allowance: Allowance,
  passage: Int,
  start: Fix,
  tack: Tack?,
  keep_going: fn(Progress) -> Bool,
) -> Outcome {
  proved require start.point == voyage.start.point, searched.is_as_strict_as(voyage)

  claim before ask(_, _) { not ask returned false }
  claim (fails :canceled) == (ask returned false)
  claim if succeeds { is_truthful_under_way(result, voyage, start) }
  claim if succeeds { keeps_offing(result, searched, start) }

  var progress = at_departure(voyage, passage, start)

  // If the headings don't do as they promise, the search is made again with more care.
  var attempt = searched
  for tolerance in [sailing.usual_tolerance, sailing.fine_tolerance] {
    invariant ask never returned false

    attempt.tolerance = tolerance
    orders =
      find_orders(attempt, guide, allowance, start, tack, edit progress, keep_going) else break
    found = follow(attempt, start, tack, orders, progress, keep_going)
    prove found.is_audited(searched.sea, searched.max_wind, searched.offing_rule, start)
    proof route.is_audited_when_eased(
      found, voyage.sea, voyage.max_wind, searched.offing_rule, voyage.offing_rule, start,
    )
    if not rehearse(voyage, found, progress, keep_going) { continue }

    // The outcome is read from the finished route, and not taken on the search's word.
    if audit.has_arrived(voyage.sea, found.end.position, voyage.destination.point) {
      return :arrives(found)
    }

    if found.end.time != voyage.sea.forecast_end() { panic("a route stops short") }
    return :outlasts_forecast(found)
  }

  :no_safe_route
}

// With the rule about cancels on these four, their callers' proofs are many times quicker.
fn survey(voyage: Voyage, progress: Progress, keep_going: fn(Progress) -> Bool) -> Guide? {
  claim before ask(_, _) { not ask returned false }
  claim (fails :canceled) == (ask returned false)

  survey_ways(voyage, () => report(keep_going, progress))
}

fn find_orders(
  voyage: Voyage,
  guide: Guide,
  allowance: Allowance,
  start: Fix,
  tack: Tack?,
  edit progress: Progress,
  keep_going: fn(Progress) -> Bool,
) -> List<Order>? {
  claim before ask(_, _) { not ask returned false }

  search.search(voyage, guide, start, tack, (time, miles_to_go) => {
    progress = Progress { ..progress, time, miles_to_go }
    report(keep_going, progress)
  }, allowance)
}

fn follow(
  voyage: Voyage,
  start: Fix,
  tack: Tack?,
  orders: [Order],
  progress: Progress,
  keep_going: fn(Progress) -> Bool,
) -> Route {
  claim before ask(_, _) { not ask returned false }

  route.follow(voyage, start, tack, orders, () => report(keep_going, progress))
}

fn rehearse(
  voyage: Voyage,
  found: Route,
  progress: Progress,
  keep_going: fn(Progress) -> Bool,
) -> Bool {
  claim before ask(_, _) { not ask returned false }

  rehearsal.passes(voyage, found, () => report(keep_going, progress))
}

fn report(keep_going: fn(Progress) -> Bool, progress: Progress) {
  if not ask(keep_going, progress) { fail Problem.canceled }
}

// Claims can't name a callback's calls, so they all go through here.
fn ask(keep_going: fn(Progress) -> Bool, progress: Progress) -> Bool { keep_going(progress) }

fn showing(passage: Passage) -> Showing? {
  :arrives(found) = passage.outcome else return none
  Showing {
    departure: passage.departure,
    arrival: found.end.time,
    peak_wind: found.roughest.peak_wind,
    engine_seconds: found.engine_seconds,
  }
}
