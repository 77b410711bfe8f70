// How a boat moves through the weather, one short step at a time. The search and the finished route
// both use this, so what's promised is what was sailed.

import ./geo { Vector }
import ./sea { Fix, Sea, Weather }
import ./yacht { Turn, Yacht, step_seconds }

// The side that the wind comes over.
pub type Tack = port | starboard

// Whole degrees clockwise from true north.
pub type Heading = Int where 0 <= it < 360

// A boat that's hove to makes no way, and drifts with the current.
pub type Helm = steer(Heading) | heave_to

pub data Step {
  helm: Helm,
  tack: Tack?,
  turn: Turn?,
  from: Fix,

  // If the step begins with a turn, the boat drifts as far as this. Otherwise it's `from`.
  turned: Fix,
  to: Fix,

  // The fixes between `from` and `to`. There are more of them where the weather changes faster.
  via: List<Fix> = [],

  // About how many miles the boat curves away from the straight line between one fix and the next.
  bend: F64 = 0.0,
}

// A step is sailed in runs from one fix to the next. Each is made short enough that it ends within
// `error` miles of the right place, and curves no more than `bend` miles from a straight line.
// Those are judged from three samples, so a run that goes across several of a forecast's `cells`
// can miss what's in one.
pub data Tolerance { error: F64, bend: F64, cells: F64 }

// Most of a fine grid is smooth, so stopping in every cell is left for when a rehearsal has failed.
pub const usual_tolerance = Tolerance { error: 0.001, bend: 0.01, cells: F64.infinity() }
pub const fine_tolerance = Tolerance { error: 0.00001, bend: 0.0002, cells: 1.0 }

// A fix's doubt adds up errors that mostly cancel, so it stops at this many miles. Otherwise it
// would close every harbor at the end of a long passage.
const max_doubt = 0.01

// The wind has to be this far to the other side, as a sine, before the sails cross. So a wind that
// wobbles dead astern doesn't gybe the boat again and again. It's 3 degrees.
const by_the_lee = 0.0523

pub fn heading_of(bearing: F64) -> Heading {
  (bearing.round().to_int() else panic("a bearing is a number")).floor_mod(360)
}

const bows: List<Vector> = List.filled_by(360, heading => Vector.toward(F64(heading)))

// Sails on from a fix, where the boat is on `tack` if that's known. Returns none if it would leave
// the forecast.
pub fn sail(
  sea: Sea,
  yacht: Yacht,
  from: Fix,
  tack: Tack?,
  helm: Helm,
  seconds: Int,
  tolerance: Tolerance,
) -> Step? {
  require 0 < seconds <= step_seconds

  claim if result is some(step) {
    identical(step.from, from) and step.to.time == from.time + seconds
  }

  end = from.time + seconds
  if end > sea.forecast_end() { return none }

  weather = try sea.weather(from)
  (new_tack, turn) = trim(tack, helm, weather)
  var plot = Plot {
    sea,
    yacht,
    tolerance,
    start: from.time,
    narrowing: from.point.narrowing(),
    fix: from,
    weather,
  }

  turned = try plot.hold(:heave_to, min(end, from.time + yacht.turn_seconds(turn)))
  to = try plot.hold(helm, end)
  Step { helm, tack: new_tack, turn, from, turned, to, bend: plot.bend, via: take plot.via }
}

// Returns the fixes that the step's runs go between.
pub fn Step.track(self) -> List<Fix> { [@from] + @via + [@to] }

// A step that has been sailed as far as `fix`.
type Plot {
  sea: read Sea,
  yacht: read Yacht,
  tolerance: Tolerance,
  start: Int,
  narrowing: F64,
  fix: Fix,
  weather: Weather,
  via: List<Fix> = [],
  bend: F64 = 0.0,
}

// The boat's mean velocity on a run, and the weather and its velocity at the end. The rest are
// estimates, in miles.
data Run { mean: Vector, weather: Weather, last: Vector, error: F64, bend: F64, doubt: F64 }

// Returns where the boat gets to, or none if it would leave the forecast.
fn Plot.hold(edit self, helm: Helm, until: Int) -> Fix? {
  claim if result is some(fix) { fix.time == @fix.time == max(until, old @fix.time) }

  var first = velocity(@yacht, helm, @weather), longest = step_seconds
  while @fix.time < until {
    // A run ends at a frame, or the wind could swing and come back between its three samples.
    seconds = min(longest, min(until, @sea.next_frame(@fix.time)) - @fix.time)
    prove 0 < seconds <= until - @fix.time
    run = try @try_run(helm, first, seconds)
    excess = @excess(run, seconds)
    longest = fitting_seconds(seconds, excess)
    if excess > 1.0 and seconds > 1 { continue }

    if @fix.time > @start { @via.push(@fix) }
    @fix = try moved(@fix, run.mean, seconds)
    @fix.doubt = min(max_doubt, @fix.doubt + run.doubt)
    if not @sea.surely_covers(@fix, @narrowing) { return none }

    @bend = max(@bend, run.bend)
    (first, @weather) = (run.last, run.weather)
  }

  @fix
}

// Uses Kutta's rule, on the boat's velocities at the run's start, middle and end.
fn Plot.try_run(self, helm: Helm, first: Vector, seconds: Int) -> Run? {
  middle = velocity(@yacht, helm, try @weather_after(first, seconds / 2))
  early = middle.minus(first)
  weather = try @weather_after(middle.plus(early), seconds)
  last = velocity(@yacht, helm, weather)
  late = last.minus(middle)

  correction = late.minus(early).times(1.0 / 6.0)
  change = early.length() + late.length()
  error = correction.length() * in_hours(seconds)
  bend = change * in_hours(seconds) / 8.0

  // Most of that error has been corrected. But nobody answers a change in under a second.
  doubt = error / 4.0 + change * in_hours(1)
  Run { mean: middle.plus(correction), weather, last, error, bend, doubt }
}

// Returns how many times the tolerance a run comes to. That grows as the square of its time.
fn Plot.excess(self, run: Run, seconds: Int) -> F64 {
  length = @sea.cells_across(run.mean.times(in_hours(seconds)), @narrowing) / @tolerance.cells
  max(max(run.error / @tolerance.error, run.bend / @tolerance.bend), length * length)
}

fn Plot.weather_after(self, velocity: Vector, seconds: Int) -> Weather? {
  point = try @fix.point.moved(velocity.times(in_hours(seconds)), @narrowing)
  @sea.weather(Fix { time: @fix.time + seconds, point })
}

// Returns how long a run should be, if one of `seconds` came to `excess` times the tolerance. It
// aims a little short, and at an even time, which has a middle.
fn fitting_seconds(seconds: Int, excess: F64) -> Int {
  claim result >= 1

  half = 0.4 * F64(seconds) / excess.sqrt()
  max(1, 2 * half.to_int_clamped(0, step_seconds / 2))
}

// Estimates a run of any length, as if the weather were the same all the way.
pub fn reckon(
  yacht: Yacht,
  from: Fix,
  tack: Tack?,
  helm: Helm,
  weather: Weather,
  seconds: Int,
) -> Step? {
  (new_tack, turn) = trim(tack, helm, weather)
  lost = min(seconds, yacht.turn_seconds(turn))
  turned = if turn is none { from } else { try moved(from, weather.current, lost) }
  to = try moved(turned, velocity(yacht, helm, weather), seconds - lost)
  Step { helm, tack: new_tack, turn, from, turned, to }
}

// Returns the tack that a helm puts the boat on, and the turn that it takes to get there.
fn trim(tack: Tack?, helm: Helm, weather: Weather) -> (Tack?, Turn?) {
  :steer(heading) = helm else return (tack, none)
  needed = tack_for(bows[heading], weather.wind) else return (tack, none)
  if tack is none or tack == needed { return (needed, none) }
  (needed, if bows[heading].dot(weather.wind) < 0.0 { Turn.tack } else { Turn.gybe })
}

// Returns none if the boat could be on either tack.
fn tack_for(bow: Vector, wind: Vector) -> Tack? {
  across = bow.cross(wind)
  if across.abs() <= by_the_lee * wind.length() { return none }
  if across > 0.0 { :port } else { :starboard }
}

// Returns the boat's velocity over the ground.
pub fn velocity(yacht: Yacht, helm: Helm, weather: Weather) -> Vector {
  :steer(heading) = helm else return weather.current
  bow = bows[heading]
  angle = bow.cross(weather.wind).abs().atan2(-bow.dot(weather.wind)).to_degrees()
  bow.times(yacht.speed(angle, weather.wind.length())).plus(weather.current)
}

// Returns none if the move would run off the globe.
pub fn moved(from: Fix, velocity: Vector, seconds: Int) -> Fix? {
  claim if result is some(to) { to.time == from.time + seconds }

  offset = velocity.times(in_hours(seconds)).plus(from.rest)
  narrowing = geo.narrowing_at(F64(from.point.y) + offset.north * geo.mile / 2.0)
  point = try from.point.moved(offset, narrowing)
  rest = offset.minus(from.point.offset_to(point, narrowing))
  Fix { ..from, time: from.time + seconds, point, rest }
}

fn in_hours(seconds: Int) -> F64 { F64(seconds) / 3600.0 }
