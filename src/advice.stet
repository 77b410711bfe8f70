// Compares the departures, to show whether leaving later would be better.

// What's compared of a passage that arrives. Its wind is in hundredths of a knot.
pub data Showing { departure: Int, arrival: Int, peak_wind: u16 } where 0 <= departure <= arrival

// Indexes into a plan's passages. Only passages that arrive are compared, and of those that tie,
// the one that leaves first is named.
pub data Advice {
  // It arrives first.
  soonest: Int,

  // It spends the least time at sea.
  quickest: Int,

  // Its roughest stretch has the least wind.
  calmest: Int,
}

// There's an entry for each departure, which is none if it doesn't arrive.
pub fn advise(showings: [Showing?]) -> Advice? {
  claim (result is none) == showings.all(showing => showing is none)
  claim if result is some(advice) {
    showings[advice.soonest] is some(soonest)
      and showings[advice.quickest] is some(quickest)
      and showings[advice.calmest] is some(calmest)
      and every entry in showings {
        if entry is some(other) {
          soonest.arrival <= other.arrival
            and quickest.arrival - quickest.departure <= other.arrival - other.departure
            and calmest.peak_wind <= other.peak_wind
        }
      }
  }

  Advice {
    soonest: try best(showings, :arrival),
    quickest: try best(showings, :time_at_sea),
    calmest: try best(showings, :wind),
  }
}

type Measure = arrival | time_at_sea | wind

fn Showing.cost(self, measure: Measure) -> Int {
  match measure {
    :arrival => @arrival
    :time_at_sea => @arrival - @departure
    :wind => Int(@peak_wind)
  }
}

fn Showing.beats(self, other: Showing, measure: Measure) -> Bool {
  (@cost(measure), @departure) < (other.cost(measure), other.departure)
}

fn best(showings: [Showing?], measure: Measure) -> Int? {
  claim is_best(showings, result, measure)

  var leader: Int? = none
  for i, entry in showings {
    showing = entry else continue
    if leader is some(at) and showings[at] is some(led) and not showing.beats(led, measure) {
      continue
    }

    leader = i
  }

  leader
}

spec fn is_best(showings: [Showing?], leader: Int?, measure: Measure) -> Bool {
  at = leader else return showings.all(entry => entry is none)
  0 <= at < showings.size and showings[at] is some(led) and every entry in showings {
    if entry is some(other) { not other.beats(led, measure) }
  }
}
