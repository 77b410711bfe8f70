// Where a route ends, if it comes to the destination.

import ./audit { arrival_miles }
import ./geo { Line }
import ./sailing { Step, Tack }
import ./sea { Fix }
import ./voyage { Voyage }

pub fn has_arrived(voyage: Voyage, fix: Fix) -> Bool {
  rest = Line { from: fix.point, to: voyage.goal(fix.point) }
  rest.from.miles_to(rest.to) <= arrival_miles and voyage.sea.chart.is_clear(rest, 0.0, 1.0)
}

// If a step passes the destination, returns the shorter step that ends there. If there's no room
// for the boat at the berth itself, it stops short. The boat was on `tack` before the step.
pub fn arriving_step(voyage: Voyage, tack: Tack?, step: Step) -> Step? {
  goal = voyage.goal(step.from.point)
  narrowing = goal.narrowing()
  track = Line { from: step.turned.point, to: step.to.point }
  (enters, _) = try track.shares_within(arrival_miles, goal, narrowing)
  along = track.from.offset_to(track.to, narrowing)
  nearest = along.nearest_share(track.from.offset_to(goal, narrowing))

  for short_by in [0.0, 0.5, 0.9] {
    share = nearest - short_by * (nearest - enters)
    sailed = (share * F64(step.to.time - step.turned.time)).round().to_int()
      else panic("a share is from 0 to 1")
    seconds = max(1, step.turned.time + sailed - step.from.time)
    last = voyage.sail(step.from, tack, step.helm, seconds) catch _ { continue }
    if has_arrived(voyage, last.to) and not last.misses_a_turn(voyage.yacht) { return last }
  }

  none
}
