// Weighs distance against fuel, among the boats in one of the front's contests.
//
// What fuel is worth depends on weather that's still to come, so no one boat is the best. A ladder
// has each boat that's further on than all of those with as much fuel, and a few of those are kept.

// The score is in miles, and the fuel in the miles that it would take the boat in a calm.
pub data Rung { entrant: Int, score: F64, fuel: F64 }

// Each rung has less fuel than the one before, and a higher score.
pub type Ladder { rungs: List<Rung> = [] }

// A boat that only motors where its sails would give less than a tenth of the engine's speed does
// best when fuel is priced at this share of its miles.
const dear = 0.9

// How much more it counts to have spent fuel well than to fill a gap between two others.
const thrift_weight = 8.0

pub fn Ladder.new() -> Ladder { Ladder {} }

// The boats have to come in order of their fuel, with the most first.
pub fn Ladder.enter(edit self, rung: Rung) {
  if @rungs.last() is some(top) {
    if top.score >= rung.score { return }
    if top.fuel == rung.fuel { _ = @rungs.pop() }
  }

  @rungs.push(rung)
}

// Returns up to `count` entrants. They always include the one with the most fuel, the one that's
// furthest on, and the one that has best saved its fuel for calms.
pub fn Ladder.winners(self, count: Int) -> List<Int> {
  require count >= 3

  miser = @rungs.find_max_by(rung => rung.score + dear * rung.fuel) else return []
  var kept: List<Int> = [0, miser, @rungs.size - 1]
  kept.dedup()
  while kept.size < count {
    kept.push(@best_between(kept) else break)
    kept.sort()
  }

  kept.map(i => @rungs[i].entrant)
}

// Returns the rung that would be missed most, of those that aren't yet kept.
fn Ladder.best_between(self, kept: [Int]) -> Int? {
  var best: Int? = none, most = 0.0
  for gap in 1..kept.size {
    for i in kept[gap - 1] + 1..kept[gap] {
      merit = @rungs[i].merit(@rungs[kept[gap - 1]], @rungs[kept[gap]])
      if best is none or merit > most { (best, most) = (i, merit) }
    }
  }

  best
}

// A rung is worth keeping if it's far from both of its neighbors, since a calm may take just the
// fuel that it has. It's worth more if its fuel has bought more miles than theirs would at its
// place.
fn Rung.merit(self, below: Rung, above: Rung) -> F64 {
  (gained, spent) = (@score - below.score, below.fuel - @fuel)
  (to_gain, to_spend) = (above.score - @score, @fuel - above.fuel)
  gained * to_spend + thrift_weight * max(0.0, gained * to_spend - to_gain * spent)
}
