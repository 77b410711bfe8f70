// Compares the departures, to show whether leaving later would be better.

// What's compared of a passage that arrives. Its wind is in knots.
pub data Showing { departure: Int, arrival: Int, peak_wind: F64, engine_seconds: Int }
  where 0 <= departure <= arrival and peak_wind >= 0.0

// Indexes into a plan's passages. Only passages that arrive are compared, and of those that tie,
// the one that leaves first is named.
pub data Advice {
  // It arrives first.
  soonest: Int,

  // It spends the least time at sea.
  quickest: Int,

  // Its roughest stretch has the least wind.
  calmest: Int,

  // It has the fewest seconds under engine, and so burns the least fuel.
  thriftiest: Int,
}

// There's an entry for each departure, which is none if it doesn't arrive.
pub fn advise(showings: [Showing?]) -> Advice? {
  claim (result is none) == showings.all(showing => showing is none)
  claim if result is some(advice) {
    showings[advice.soonest] is some(soonest)
      and showings[advice.quickest] is some(quickest)
      and showings[advice.calmest] is some(calmest)
      and showings[advice.thriftiest] is some(thriftiest)
      and every entry in showings {
        if entry is some(other) {
          (soonest.arrival, soonest.departure) <= (other.arrival, other.departure)
            and (quickest.arrival - quickest.departure, quickest.departure)
              <= (other.arrival - other.departure, other.departure)
            and (calmest.peak_wind, calmest.departure) <= (other.peak_wind, other.departure)
            and (thriftiest.engine_seconds, thriftiest.departure)
              <= (other.engine_seconds, other.departure)
        }
      }
  }

  Advice {
    soonest: try best(showings, :arrival),
    quickest: try best(showings, :time_at_sea),
    calmest: try best(showings, :wind),
    thriftiest: try best(showings, :fuel),
  }
}

type Measure = arrival | time_at_sea | wind | fuel

fn Showing.beats(self, other: Showing, measure: Measure) -> Bool {
  match measure {
    :arrival => (@arrival, @departure) < (other.arrival, other.departure)
    :time_at_sea => (@time_at_sea(), @departure) < (other.time_at_sea(), other.departure)
    :wind => (@peak_wind, @departure) < (other.peak_wind, other.departure)
    :fuel => (@engine_seconds, @departure) < (other.engine_seconds, other.departure)
  }
}

fn Showing.time_at_sea(self) -> Int { @arrival - @departure }

fn best(showings: [Showing?], measure: Measure) -> Int? {
  claim is_best(showings, result, measure)

  var leader: Int? = none
  for i, entry in showings {
    showing = entry else continue
    if leader is some(at) and showings[at] is some(led) and not showing.beats(led, measure) {
      continue
    }

    leader = i
  }

  leader
}

spec fn is_best(showings: [Showing?], leader: Int?, measure: Measure) -> Bool {
  at = leader else return showings.all(entry => entry is none)
  0 <= at < showings.size and showings[at] is some(led) and every entry in showings {
    if entry is some(other) { not other.beats(led, measure) }
  }
}
