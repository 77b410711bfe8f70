// How a boat moves through the weather, one short step at a time. The search and the finished route
// both use this, so what's promised is what was sailed.

import ./geo { Vector }
import ./sea { Fix, Sea, Weather }
import ./yacht { Turn, Yacht, step_seconds }

// The side that the wind comes over.
pub type Tack = port | starboard

// Whole degrees clockwise from true north.
pub type Heading = Int where 0 <= it < 360

// A boat that's hove to makes no way, and drifts with the current. One that motors makes its
// engine's speed on that heading, whatever the wind.
pub type Helm = steer(Heading) | heave_to | motor(Heading)

pub data Step {
  helm: Helm,
  tack: Tack?,
  turn: Turn?,
  from: Fix,

  // If the step begins with a turn, the boat drifts as far as this. Otherwise it's `from`.
  turned: Fix,
  to: Fix,

  // The fixes between `from` and `to`. There are more of them where the weather changes faster.
  via: List<Fix> = [],

  // About how many miles the boat curves away from the straight line between one fix and the next.
  bend: F64 = 0.0,

  // About when the wind first comes over a side that isn't `tack`, if it does.
  shift: Int? = none,
}

// A step is sailed in runs from one fix to the next. Each is made short enough that it ends within
// `error` miles of the right place, and curves no more than `bend` miles from a straight line.
// Those are judged from three samples, so a run that goes across several of a forecast's `cells`
// can miss what's in one.
pub data Tolerance { error: F64, bend: F64, cells: F64 }

// Most of a fine grid is smooth, so stopping in every cell is left for when a rehearsal has failed.
pub const usual_tolerance = Tolerance { error: 0.001, bend: 0.01, cells: F64.infinity() }
pub const fine_tolerance = Tolerance { error: 0.00001, bend: 0.0002, cells: 1.0 }

// A fix's doubt adds up errors that mostly cancel, so it stops at this many miles. Otherwise it
// would close every harbor at the end of a long passage.
const max_doubt = 0.01

// The wind has to be this far to the other side, as a sine, before the sails cross. So a wind that
// wobbles dead astern doesn't gybe the boat again and again. It's 3 degrees.
const by_the_lee = 0.0523

pub fn heading_of(bearing: F64) -> Heading {
  (bearing.round().to_int() else panic("a bearing is a number")).floor_mod(360)
}

const bows: List<Vector> = List.filled_by(360, heading => Vector.toward(F64(heading)))

// Returns the next time that's a whole number of steps after `first`. One that was cut short by a
// wind shift is followed by the rest of it.
pub fn end_of_step(first: Int, time: Int) -> Int {
  claim time < result <= time + step_seconds

  time + step_seconds - (time - first).floor_mod(step_seconds)
}

// Sails on from a fix, where the boat is on `tack` if that's known. Returns none if it would leave
// the forecast.
pub fn sail(
  sea: Sea,
  yacht: Yacht,
  from: Fix,
  tack: Tack?,
  helm: Helm,
  seconds: Int,
  tolerance: Tolerance,
) -> Step? {
  require 0 < seconds <= step_seconds

  claim if result is some(step) {
    identical(step.from, from) and step.to.time == from.time + seconds
  }

  end = from.time + seconds
  if end > sea.forecast_end() { return none }

  weather = try sea.weather(from)
  (new_tack, turn) = trim(tack, helm, weather)
  var plot = Plot {
    sea,
    yacht,
    tolerance,
    tack: new_tack,
    start: from.time,
    narrowing: from.point.narrowing(),
    fix: from,
    weather,
  }

  turned = try plot.hold(:heave_to, min(end, from.time + yacht.turn_seconds(turn)))
  to = try plot.hold(helm, end)
  Step {
    helm,
    tack: new_tack,
    turn,
    from,
    turned,
    to,
    bend: plot.bend,
    shift: plot.shift,
    via: take plot.via,
  }
}

// Returns the fixes that the step's runs go between.
pub fn Step.track(self) -> List<Fix> { [@from] + @via + [@to] }

// Says whether the wind shifts across the boat while there's still time in the step for a turn.
pub fn Step.misses_a_turn(self, yacht: Yacht) -> Bool {
  @shift is some(time) and time + yacht.longest_turn() < @to.time
}

// A step that has been sailed as far as `fix`.
type Plot {
  sea: read Sea,
  yacht: read Yacht,
  tolerance: Tolerance,
  tack: Tack?,
  start: Int,
  narrowing: F64,
  fix: Fix,
  weather: Weather,
  via: List<Fix> = [],
  bend: F64 = 0.0,
  shift: Int? = none,
}

// The boat's mean velocity on a run, the weather halfway, and the weather and its velocity at the
// end. The rest are estimates, in miles.
data Run {
  mean: Vector,
  halfway: Weather,
  weather: Weather,
  last: Vector,
  error: F64,
  bend: F64,
  doubt: F64,
}

// Returns where the boat gets to, or none if it would leave the forecast.
fn Plot.hold(edit self, helm: Helm, until: Int) -> Fix? {
  claim if result is some(fix) { fix.time == @fix.time == max(until, old @fix.time) }

  var first = velocity(@yacht, helm, @weather), longest = step_seconds
  while @fix.time < until {
    // A run ends at a frame, or the wind could swing and come back between its three samples.
    seconds = min(longest, min(until, @sea.next_frame(@fix.time)) - @fix.time)
    prove 0 < seconds <= until - @fix.time
    run = try @try_run(helm, first, seconds)
    excess = @excess(run, seconds)
    longest = fitting_seconds(seconds, excess)
    if excess > 1.0 and seconds > 1 { continue }

    if @shift is none { @shift = @shift_in(run, helm, seconds) }
    if @fix.time > @start { @via.push(@fix) }
    @fix = try moved(@fix, run.mean, seconds)
    @fix.doubt = min(max_doubt, @fix.doubt + run.doubt)
    if not @sea.surely_covers(@fix, @narrowing) { return none }

    @bend = max(@bend, run.bend)
    (first, @weather) = (run.last, run.weather)
  }

  @fix
}

// Uses Kutta's rule, on the boat's velocities at the run's start, middle and end.
fn Plot.try_run(self, helm: Helm, first: Vector, seconds: Int) -> Run? {
  halfway = try @weather_after(first, seconds / 2)
  middle = velocity(@yacht, helm, halfway)
  early = middle.minus(first)
  weather = try @weather_after(middle.plus(early), seconds)
  last = velocity(@yacht, helm, weather)
  late = last.minus(middle)

  correction = late.minus(early).times(1.0 / 6.0)
  change = early.length() + late.length()
  error = correction.length() * in_hours(seconds)
  bend = change * in_hours(seconds) / 8.0

  // Most of that error has been corrected. But nobody answers a change in under a second.
  doubt = error / 4.0 + change * in_hours(1)
  Run { mean: middle.plus(correction), halfway, weather, last, error, bend, doubt }
}

// Returns how many times the tolerance a run comes to. That grows as the square of its time.
fn Plot.excess(self, run: Run, seconds: Int) -> F64 {
  length = @sea.cells_across(run.mean.times(in_hours(seconds)), @narrowing) / @tolerance.cells
  max(max(run.error / @tolerance.error, run.bend / @tolerance.bend), length * length)
}

// Returns about when in a run the wind comes over the other side, if it does.
fn Plot.shift_in(self, run: Run, helm: Helm, seconds: Int) -> Int? {
  :steer(heading) = helm else return none
  var earlier = 0, before = wind_aback(@tack, bows[heading], @weather.wind)
  for (later, weather) in [(seconds / 2, run.halfway), (seconds, run.weather)] {
    after = wind_aback(@tack, bows[heading], weather.wind)
    if after > 0.0 {
      share = if before < 0.0 { before / (before - after) } else { 0.0 }
      return @fix.time + earlier + (share * F64(later - earlier)).ceil().to_int_clamped(1, seconds)
    }

    (earlier, before) = (later, after)
  }

  none
}

fn Plot.weather_after(self, velocity: Vector, seconds: Int) -> Weather? {
  point = try @fix.point.moved(velocity.times(in_hours(seconds)), @narrowing)
  @sea.weather(Fix { time: @fix.time + seconds, point })
}

// Returns how long a run should be, if one of `seconds` came to `excess` times the tolerance. It
// aims a little short, and at an even time, which has a middle.
fn fitting_seconds(seconds: Int, excess: F64) -> Int {
  claim result >= 1

  half = 0.4 * F64(seconds) / excess.sqrt()
  max(1, 2 * half.to_int_clamped(0, step_seconds / 2))
}

// Estimates a run of any length, as if the weather were the same all the way.
pub fn reckon(
  yacht: Yacht,
  from: Fix,
  tack: Tack?,
  helm: Helm,
  weather: Weather,
  seconds: Int,
) -> Step? {
  (new_tack, turn) = trim(tack, helm, weather)
  lost = min(seconds, yacht.turn_seconds(turn))
  turned = if turn is none { from } else { try moved(from, weather.current, lost) }
  to = try moved(turned, velocity(yacht, helm, weather), seconds - lost)
  Step { helm, tack: new_tack, turn, from, turned, to }
}

// Returns the tack that a helm puts the boat on, and the turn that it takes to get there.
pub fn trim(tack: Tack?, helm: Helm, weather: Weather) -> (Tack?, Turn?) {
  if helm is :motor(_) { return (none, none) }
  :steer(heading) = helm else return (tack, none)
  bow = bows[heading]
  if wind_aback(tack, bow, weather.wind) <= 0.0 { return (tack, none) }

  needed = if bow.cross(weather.wind) > 0.0 { Tack.port } else { Tack.starboard }
  if tack is none { return (needed, none) }
  (needed, if bow.dot(weather.wind) < 0.0 { Turn.tack } else { Turn.gybe })
}

// Returns the knots of wind over a side that isn't the boat's tack, less what the sails will stand.
// They cross once it's positive.
fn wind_aback(tack: Tack?, bow: Vector, wind: Vector) -> F64 {
  from_port = bow.cross(wind)
  across = match tack {
    some(:port) => -from_port
    some(:starboard) => from_port
    none => from_port.abs()
  }

  across - by_the_lee * wind.length()
}

// Returns the boat's velocity over the ground.
pub fn velocity(yacht: Yacht, helm: Helm, weather: Weather) -> Vector {
  if helm is :motor(course) {
    return bows[course].times(yacht.motor.speed).plus(weather.current)
  }

  :steer(heading) = helm else return weather.current
  bow = bows[heading]
  angle = bow.cross(weather.wind).abs().atan2(-bow.dot(weather.wind)).to_degrees()
  bow.times(yacht.speed(angle, weather.wind.length())).plus(weather.current)
}

// Returns none if the move would run off the globe.
pub fn moved(from: Fix, velocity: Vector, seconds: Int) -> Fix? {
  claim if result is some(to) { to.time == from.time + seconds }

  offset = velocity.times(in_hours(seconds)).plus(from.rest)
  narrowing = geo.narrowing_at(F64(from.point.y) + offset.north * geo.mile / 2.0)
  point = try from.point.moved(offset, narrowing)
  rest = offset.minus(from.point.offset_to(point, narrowing))
  Fix { ..from, time: from.time + seconds, point, rest }
}

fn in_hours(seconds: Int) -> F64 { F64(seconds) / 3600.0 }
