// How a boat that's under way begins its route.
//
// In a beat, either tack is nearly as good as the other, so each replan could begin by tacking
// back. To stop that, a turn in the first step has to make up for a penalty as well as its own
// time.

import ./route { Order }
import ./sailing { Helm, Step, Tack }
import ./sea { Fix }
import ./voyage { Voyage }
import ./yacht { step_seconds }

// A first board may be cut short at each multiple of this many seconds.
const board_seconds = 120

// A boat is judged as if it were some seconds late, or behind by the miles that it sails in those.
pub data Penalty { seconds: Int = 0, miles: F64 = 0.0 }

// The penalty is `most_seconds` for turning at once, and falls evenly to nothing at the step's end.
pub data Opening { departure: Int, most_seconds: Int }

// The further there is to go, the more the pruning's luck can seem to gain. But the penalty has to
// be well under a step, or a boat would rather crawl on than turn.
pub fn Opening.reluctant(departure: Int, miles_to_go: F64) -> Opening {
  Opening { departure, most_seconds: (12.0 * miles_to_go).to_int_clamped(60, 300) }
}

pub fn Opening.eager(departure: Int) -> Opening { Opening { departure, most_seconds: 0 } }

// Returns none unless taking a helm at a fix is a turn in the first step.
pub fn Opening.penalty(self, voyage: Voyage, fix: Fix, tack: Tack?, helm: Helm) -> Penalty? {
  early = @departure + step_seconds - fix.time
  if early <= 0 { return none }

  weather = voyage.sea.weather(fix) else panic("a boat is never outside the forecast")
  if sailing.trim(tack, helm, weather).1 is none { return none }
  seconds = @most_seconds * early / step_seconds
  knots = sailing.velocity(voyage.yacht, helm, weather).minus(weather.current).length()
  Penalty { seconds, miles: knots * F64(seconds) / 3600.0 }
}

// Returns each way to hold on under a helm for part of the first step, with time left to turn.
//
// A board that begins with a tack is shorter than a step. If that's all there's room for, a boat
// that replanned after the tack would otherwise have to tack again.
pub fn short_boards(voyage: Voyage, start: Fix, tack: Tack, helm: Helm) -> List<Step> {
  end = min(start.time + step_seconds, voyage.sea.forecast_end())
  last = min(
    Order { helm, until: end - 1 }.next_step_seconds(voyage, start.time, start, tack),
    end - start.time - voyage.yacht.longest_turn(),
  )

  var boards = List<Step>()
  for seconds in board_seconds..=last by board_seconds {
    board = voyage.sail(start, tack, helm, seconds) catch _ { break }
    if board.turn is not none { break }
    boards.push(board)
  }

  boards
}
