// What `plan` and `replan` claim of their results.

part of passage

// An outcome means what its name says.
spec fn is_truthful(outcome: Outcome, voyage: Voyage, departure: Int) -> Bool {
  opaque

  start = Fix { time: departure, point: voyage.start }
  if not voyage.sea.covers(start) { return outcome is :not_forecast }
  if voyage.peak_wind(start, start) > voyage.max_wind { return outcome is :too_windy_to_start }
  is_truthful_under_way(outcome, voyage, departure)
}

// The departure is forecast, and isn't too windy.
spec fn is_truthful_under_way(outcome: Outcome, voyage: Voyage, departure: Int) -> Bool {
  opaque

  start = Fix { time: departure, point: voyage.start }
  match outcome {
    :arrives(found) => is_fit_to_sail(found, voyage, start)
      and audit.has_arrived(voyage.sea, found.end.position, voyage.destination)
    :outlasts_forecast(found) => is_fit_to_sail(found, voyage, start)
      and found.end.time == voyage.sea.forecast_end()
      and not audit.has_arrived(voyage.sea, found.end.position, voyage.destination)
    :no_safe_route | :no_way_by_water => true
    :too_windy_to_start | :not_forecast => false
  }
}

proof fn is_truthful_when_eased(outcome: Outcome, strict: Voyage, eased: Voyage, departure: Int) {
  require strict.is_as_strict_as(eased), is_truthful(outcome, strict, departure)

  claim is_truthful(outcome, eased, departure)

  if outcome is :arrives(found) | :outlasts_forecast(found) {
    spec start = Fix { time: departure, point: eased.start }
    route.is_audited_when_eased(
      found, eased.sea, eased.max_wind, strict.offing_rule, eased.offing_rule, start,
    )
  }
}

spec fn is_fit_to_sail(found: Route, voyage: Voyage, start: Fix) -> Bool {
  found.is_audited(voyage.sea, voyage.max_wind, voyage.offing_rule, start)
    and motoring.is_audited(found, voyage.sea, voyage.yacht.motor)
    and rehearsal.steers_well(voyage, found, 0.0)
    and rehearsal.steers_well(voyage, found, 0.5)
}

// The whole offing is given up first, and 0.1 miles last. At each stage, a boat does without the
// start's pilotage before it uses it.
spec fn gives_away(caution: Caution) -> Int {
  match caution {
    :holding_off => 0
    :cable_unpiloted => 1
    :cable => 2
    :unpiloted => 3
  }
}

// A caution that gives away less than this has found a route.
spec fn has_a_route_before(stage: Int) -> Bool {
  any keep_to(caution: caution) returned some(_) { gives_away(caution) < stage }
}

// This is where a replan stands once it has tried some cautions. `most_cautious` is the first route
// that they found.
spec fn none_has_arrived(tried: Int, most_cautious: Outcome?) -> Bool {
  every sail returned sailed { sailed is not :arrives(_) }
    and every caution: Caution {
      if gives_away(caution) < tried { keep_to(caution: caution) returned _ }
    }
    and if most_cautious is some(first) {
      first is :outlasts_forecast(_) and has_a_route_before(tried)
    }
    and every keep_to(caution: caution) returned found {
      if found is some(outcome) {
        outcome is not :arrives(_)
          and most_cautious is not none
          and (identical(most_cautious, found) or has_a_route_before(gives_away(caution)))
      }
    }
}

spec fn arrives_no_later(outcome: Outcome?, sailed: Outcome) -> Bool {
  :arrives(kept) = sailed else return true
  outcome is some(:arrives(found)) and found.end.time <= kept.end.time
}

// An outcome is only passed over if it doesn't arrive, for one that does or that finds no way.
spec fn is_given_unless_late(outcome: Outcome, given: Outcome) -> Bool {
  identical(given, outcome)
    or (outcome is not :arrives(_) and given is :arrives(_) | :no_way_by_water)
}

spec fn was_searched(outcome: Outcome) -> Bool {
  outcome is :arrives(_) | :outlasts_forecast(_) | :no_safe_route
}

// An engine costs nothing. A route under sail is only passed over for one that arrives when it
// doesn't, or for one that motors and does better.
spec fn is_no_worse(outcome: Outcome, sailed: Outcome, guide: Guide) -> Bool {
  if identical(outcome, sailed) { return true }
  match sailed {
    :arrives(kept) =>
      outcome is :arrives(found) and found.engine_seconds > 0 and found.end.time < kept.end.time
    :outlasts_forecast(kept) => outcome is :arrives(_) | :no_way_by_water
      or (outcome is :outlasts_forecast(found)
        and found.engine_seconds > 0
        and miles_by_water(found, guide) < miles_by_water(kept, guide))
    else => true
  }
}

// Each passage that's named arrives. No other arrival is better, or as good and leaves earlier.
spec fn names_the_best(named: Advice, passages: [Passage]) -> Bool {
  passages.get(named.soonest) is some(soonest)
    and soonest.outcome is :arrives(soon)
    and passages.get(named.quickest) is some(quickest)
    and quickest.outcome is :arrives(quick)
    and passages.get(named.calmest) is some(calmest)
    and calmest.outcome is :arrives(calm)
    and passages.get(named.thriftiest) is some(thriftiest)
    and thriftiest.outcome is :arrives(thrifty)
    and every other in passages {
      if other.outcome is :arrives(rival) {
        (soon.end.time, soonest.departure) <= (rival.end.time, other.departure)
          and (quick.end.time - quickest.departure, quickest.departure)
            <= (rival.end.time - other.departure, other.departure)
          and (calm.roughest.peak_wind, calmest.departure)
            <= (rival.roughest.peak_wind, other.departure)
          and (thrifty.engine_seconds, thriftiest.departure)
            <= (rival.engine_seconds, other.departure)
      }
    }
}
