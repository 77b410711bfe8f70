// One of the boats that the search imagines, and what's held against it.

import ./guide { Way }
import ./sailing { Helm, Step, Tack }
import ./sea { Fix, Weather }
import ./voyage { Voyage }

// This near the destination, an hour is too long to hold a heading, so a boat may change it at
// every step.
pub const approach_miles = 8.0

// Nor is an hour short enough to round a headland, so a boat may also change course whenever it's
// this near to the offing.
pub const inshore_miles = 1.0

// Of two boats that are nearly level, the one that has given its crew less work is kept. Otherwise
// a route would tack or alter course for every sliver that it gained in a contest. This is how many
// miles each counts for.
const miles_per_turn = 0.25
const miles_per_new_helm = 0.15

// So is the one that has motored less. This share of its miles under engine is held against it.
const share_for_motoring = 0.01

// A boat is judged as if it were some seconds late, or behind by the miles that it sails in those.
pub data Penalty { seconds: Int = 0, miles: F64 = 0.0 }

// It came here from its `parent` under one `helm`.
pub data Node {
  fix: Fix,
  tack: Tack?,
  handicap: F64 = 0.0,
  helm: Helm = :heave_to,
  parent: Int? = none,
  is_inshore: Bool = false,

  // Only opening.stet sets these: what it's charged for turning in its first step, and whether it
  // has cut its first board short.
  penalty: Penalty = Penalty {},
  must_turn: Bool = false,

  // Its way by water, from where it last had a choice of helms.
  way: Way? = none,

  // The seconds of fuel that are left, and whether the engine was running when it got here.
  fuel: Int,
  is_running: Bool = false,
}

// Returns a boat that sets off from here under a helm. `parent` is this one's index in the history.
pub fn Node.taking(self, helm: Helm, parent: Int) -> Node {
  handicap = @handicap + if helm == @helm { 0.0 } else { miles_per_new_helm }
  Node { ..self, helm, parent, handicap }
}

pub fn Node.after(self, voyage: Voyage, step: Step) -> Node {
  var node = Node { ..self, fix: step.to, tack: step.tack, is_running: step.helm is :motor(_) }
  if step.turn is not none { node.handicap += miles_per_turn }
  if node.is_running {
    seconds = step.to.time - step.from.time
    node.fuel -= seconds
    node.handicap += share_for_motoring * engine_miles(voyage, seconds)
  }

  node
}

pub fn engine_miles(voyage: Voyage, seconds: Int) -> F64 {
  voyage.yacht.motor.speed * F64(seconds) / 3600.0
}

pub fn Node.judged_time(self) -> Int { @fix.time + @penalty.seconds }

// Returns how many of some seconds the boat has the fuel to hold its helm for.
pub fn Node.seconds_of(self, seconds: Int) -> Int {
  if @helm is :motor(_) { min(seconds, @fuel) } else { seconds }
}

pub fn Node.is_approaching(self, voyage: Voyage) -> Bool {
  goal = voyage.goal(@fix.point)
  goal.offset_to(@fix.point, goal.narrowing()).length() <= approach_miles
}

// Returns the weather that there will be where the boat is, some seconds from now.
pub fn Node.weather_in(self, voyage: Voyage, seconds: Int) -> Weather {
  later = Fix { ..@fix, time: @fix.time + seconds }
  voyage.sea.weather(later) else panic("a boat is never outside the forecast")
}

// A helm that's to be held for some seconds is judged by the weather halfway through them.
pub fn Node.weather_for(self, voyage: Voyage, seconds: Int) -> Weather {
  @weather_in(voyage, seconds / 2)
}
