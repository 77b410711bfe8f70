// How a boat that's under way begins its route.
//
// In a beat, either tack is nearly as good as the other, so each replan could begin by tacking
// back. To stop that, a turn in the first step has to make up for a penalty as well as its own
// time. The whole rule is here, and the search only compares boats with their penalties added.

import ./helms
import ./node { Node, Penalty, inshore_miles }
import ./route { Order }
import ./sailing { Helm, Step, Tack }
import ./sea { Fix }
import ./voyage { Voyage }
import ./yacht { step_seconds }

// A first board may be cut short at each multiple of this many seconds.
const board_seconds = 120

// The penalty for beginning with a turn mustn't cost an arrival. So if a boat that's under way ends
// this near when the forecast does, the search is made again without it.
const near_miss_miles = 1.5

// The penalty is `most_seconds` for turning at once, and falls evenly to nothing at the step's end.
pub data Opening { departure: Int, most_seconds: Int }

// The further there is to go, the more the pruning's luck can seem to gain. But the penalty has to
// be well under a step, or a boat would rather crawl on than turn.
pub fn Opening.reluctant(departure: Int, miles_to_go: F64) -> Opening {
  Opening { departure, most_seconds: (12.0 * miles_to_go).to_int_clamped(60, 300) }
}

pub fn Opening.eager(departure: Int) -> Opening { Opening { departure, most_seconds: 0 } }

// Says whether to search again with an eager opening. A route that arrives has no miles left.
pub fn is_near_miss(tack: Tack?, miles_left: F64?) -> Bool {
  tack is not none and miles_left is some(miles) and miles <= near_miss_miles
}

// Is given a boat that has just taken a helm, and charges it if that's a turn in the first step.
// Returns none if it has cut its first board short, and doesn't turn after all.
pub fn Opening.judge(self, voyage: Voyage, run: Node) -> Node? {
  penalty = @penalty(voyage, run) else return if run.must_turn { none } else { run }
  Node { ..run, penalty, must_turn: false }
}

// Returns none unless the boat's helm is a turn in the first step.
fn Opening.penalty(self, voyage: Voyage, run: Node) -> Penalty? {
  early = @departure + step_seconds - run.fix.time
  if early <= 0 { return none }

  weather = run.weather_in(voyage, 0)
  if sailing.trim(run.tack, run.helm, weather).1 is none { return none }
  seconds = @most_seconds * early / step_seconds
  Penalty { seconds, miles: helms.speed_under(voyage, run.helm, weather) * F64(seconds) / 3600.0 }
}

// Returns the boats that hold on from the start for part of the first step, and then have to turn.
// There are none in open water, where a boat can't change course so soon. `parent` is the first
// boat's index in the history.
//
// A board that begins with a tack is shorter than a step. If that's all there's room for, a boat
// that replanned after the tack would otherwise have to tack again.
pub fn short_boards(voyage: Voyage, first: Node, parent: Int) -> List<Node> {
  tack = first.tack else return []
  if not first.is_approaching(voyage)
      and not voyage.fairway.is_near_land(first.fix.point, inshore_miles) {
    return []
  }

  holding_on = Node { ..first, is_inshore: true, must_turn: true }
  helms.choices(voyage, first, first.weather_in(voyage, 0), 0)
    .filter(helm => helm is :steer(_))
    .flat_map(helm => boards_under(voyage, first.fix, tack, helm))
    .map(board => holding_on.taking(board.helm, parent).after(voyage, board))
}

// Returns each way to hold on under a helm for part of the first step, with time left to turn.
fn boards_under(voyage: Voyage, start: Fix, tack: Tack, helm: Helm) -> List<Step> {
  end = min(start.time + step_seconds, voyage.sea.forecast_end())
  last = min(
    Order { helm, until: end - 1 }.next_step_seconds(voyage, start.time, start, tack),
    end - start.time - voyage.yacht.longest_turn(),
  )

  var boards = List<Step>()
  for seconds in board_seconds..=last by board_seconds {
    board = voyage.sail(start, tack, helm, seconds) catch _ { break }
    if board.turn is not none { break }
    boards.push(board)
  }

  boards
}
