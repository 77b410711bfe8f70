// The last check of a route, which decides whether it may be given to the skipper.
//
// It's slow and plain on purpose. It uses none of the search's indexes, margins or shortcuts, so a
// slip in one of those can't put a boat ashore. The slow checks call `watch` as they go, and it
// stops them by failing.

import ./chart
import ./geo { Line, Point, Position }
import ./sea { Fix, Sea }
import ./wind { Strength, Window }

// A boat has arrived when it's within a cable of the destination, with no land between.
pub const arrival_miles = 0.1

// The boat goes straight from each fix to the next.
pub spec fn is_safe(sea: Sea, max_wind: Strength, track: [Fix]) -> Bool {
  every i in 1..track.size { is_safe_between(sea, max_wind, track[i - 1], track[i]) }
}

pub fn passes<E>(sea: Sea, max_wind: Strength, track: [Fix], watch: fn() fails E) -> Bool fails E {
  claim if succeeds { result == is_safe(sea, max_wind, track) }

  for i in 1..track.size {
    watch()
    if not is_safe_between(sea, max_wind, track[i - 1], track[i]) { return false }
  }

  true
}

fn is_safe_between(sea: Sea, max_wind: Strength, from: Fix, to: Fix) -> Bool {
  line = Line { from: from.point, to: to.point }
  window = Window { start: from.time, end: to.time, area: line.bounds() }
  charted = sea.chart.own_line(line)
  from.time <= to.time
    and sea.covers(from)
    and sea.covers(to)
    and sea.wind.peak(window) <= max_wind
    and sea.chart.reaches(line)
    and sea.chart.edges.all(edge => not charted.touches(edge.line))
}

pub fn has_arrived(sea: Sea, end: Position, destination: Point) -> Bool {
  rest = rest_of_the_way(sea, end, destination) else return false
  rest.from.miles_to(destination) <= arrival_miles
    and sea.chart.edges.all(edge => not rest.touches(edge.line))
}

// It goes the short way, since one position is on both edges of a sea that circles the globe.
fn rest_of_the_way(sea: Sea, end: Position, destination: Point) -> Line? {
  point = try sea.point(end)
  x = try geo.Longitude.of(destination.x + geo.short_way(point.x - destination.x))
  Line { from: Point { ..point, x }, to: destination }
}

// A wake is where a steered boat is at every second. That's too many fixes to try each against the
// whole chart, so they're put in a box, and only the edges that reach into that are tried.
pub fn stays_afloat<E>(sea: Sea, wake: [Fix], watch: fn() fails E) -> Bool fails E {
  require not wake.is_empty()

  claim if succeeds and result {
    every i in 1..wake.size { is_afloat_between(sea, wake[i - 1], wake[i]) }
  }

  runs = List.filled_by(wake.size - 1, i => Line { from: wake[i].point, to: wake[i + 1].point })
  charted = runs.map(run => sea.chart.own_line(run))
  runs.all(run => sea.chart.reaches(run))
    and sea.chart.all_pass(
      charted,
      run => run.bounds(),
      watch,
      (run, edge) => not run.touches(edge),
    )
}

// Holds a wake's whole box to the limit, so the wake should be a short one.
pub fn stays_within_limit(sea: Sea, max_wind: Strength, wake: [Fix]) -> Bool {
  require not wake.is_empty()

  claim if result {
    every i in 1..wake.size { is_within_limit_between(sea, max_wind, wake[i - 1], wake[i]) }
  }

  box = box_around(wake)
  if not sea.wind.covers_all(box) or sea.wind.peak(box) > max_wind { return false }

  prove every time: Int {
    every point: Point {
      if box.holds(time, point) { sea.wind.strength_at(time, point) <= max_wind }
    }
  } by {
    wind.peak_misses_nothing(sea.wind, box, time, point)
  }

  true
}

pub spec fn is_afloat_between(sea: Sea, from: Fix, to: Fix) -> Bool {
  run = Line { from: from.point, to: to.point }
  sea.chart.reaches(run)
    and every edge in sea.chart.edges { not sea.chart.own_line(run).touches(edge.line) }
}

pub spec fn is_within_limit_between(sea: Sea, max_wind: Strength, from: Fix, to: Fix) -> Bool {
  area = Line { from: from.point, to: to.point }.bounds()
  sea.wind.covers(from.time, from.point)
    and sea.wind.covers(to.time, to.point)
    and every time: Int {
      every point: Point {
        if Window { start: from.time, end: to.time, area }.holds(time, point) {
          sea.wind.covers(time, point) and sea.wind.strength_at(time, point) <= max_wind
        }
      }
    }
}

fn box_around(wake: [Fix]) -> Window {
  require not wake.is_empty()

  claim every i in 0..wake.size { result.holds(wake[i].time, wake[i].point) }

  var box = Window { start: wake[0].time, end: wake[0].time, area: wake[0].point.bounds() }
  for fix in wake {
    box = Window {
      start: min(box.start, fix.time),
      end: max(box.end, fix.time),
      area: box.area.joined(fix.point.bounds()),
    }
  }

  box
}

// **Land.** No place along a safe track is also a place on a coast.
pub proof fn never_meets_a_coast(
  sea: Sea,
  max_wind: Strength,
  track: [Fix],
  i: Int,
  edge: Int,
  a: Int,
  b: Int,
  whole: Int,
) {
  require is_safe(sea, max_wind, track), 1 <= i < track.size, 0 <= edge < sea.chart.edges.size

  spec line = sea.chart.own_line(Line { from: track[i - 1].point, to: track[i].point })

  claim not geo.meet(line, sea.chart.edges[edge].line, a, b, whole)

  if geo.meet(line, sea.chart.edges[edge].line, a, b, whole) {
    geo.lines_that_meet_touch(line, sea.chart.edges[edge].line, a, b, whole)
  }
}

// A safe track that begins on the water side of every coast stays on that side.
pub proof fn never_goes_inland(sea: Sea, max_wind: Strength, track: [Fix]) {
  require is_safe(sea, max_wind, track), track.size > 0, not sea.chart.is_inland(track[0].point)

  claim every i in 0..track.size { not sea.chart.is_inland(track[i].point) }

  prove every i in 0..track.size { not sea.chart.is_inland(track[i].point) } by {
    if i > 0 {
      chart.stays_on_its_side(sea.chart, Line { from: track[i - 1].point, to: track[i].point })
    }
  }
}

// **Wind.** Wherever the boat is between two fixes of a safe track, and whenever it's there, the
// forecast covers it and the wind is within the limit.
pub proof fn never_has_too_much_wind(
  sea: Sea,
  max_wind: Strength,
  track: [Fix],
  i: Int,
  time: Int,
  point: Point,
) {
  require is_safe(sea, max_wind, track), 1 <= i < track.size

  spec (from, to) = (track[i - 1], track[i])

  require from.time <= time <= to.time
  require min(from.point.x, to.point.x) <= point.x <= max(from.point.x, to.point.x)
  require min(from.point.y, to.point.y) <= point.y <= max(from.point.y, to.point.y)

  claim sea.wind.covers(time, point) and sea.wind.strength_at(time, point) <= max_wind

  spec area = Line { from: from.point, to: to.point }.bounds()
  wind.peak_misses_nothing(sea.wind, Window { start: from.time, end: to.time, area }, time, point)
}

// **Forecast.** A safe track never runs past the end of either forecast.
pub proof fn never_outlasts_the_forecast(sea: Sea, max_wind: Strength, track: [Fix], i: Int) {
  require is_safe(sea, max_wind, track), 1 <= i < track.size

  claim track[i].time <= sea.wind.field.time.last()
  claim if sea.current is some(current) { track[i].time <= current.time.last() }
}

// **Arrival.** It's within a tenth of a mile, and no place on the rest of the way is on a coast.
pub proof fn an_arrival_is_near_with_no_land_between(
  sea: Sea,
  end: Position,
  destination: Point,
  edge: Int,
  a: Int,
  b: Int,
  whole: Int,
) {
  require has_arrived(sea, end, destination), 0 <= edge < sea.chart.edges.size

  claim rest_of_the_way(sea, end, destination) is some(rest)
    and rest.to == destination
    and rest.from.miles_to(destination) <= 0.1
    and not geo.meet(rest, sea.chart.edges[edge].line, a, b, whole)

  if rest_of_the_way(sea, end, destination) is some(rest)
      and geo.meet(rest, sea.chart.edges[edge].line, a, b, whole) {
    geo.lines_that_meet_touch(rest, sea.chart.edges[edge].line, a, b, whole)
  }
}

// **Steering.** From each second of a wake that passes to the next, the boat is never on a coast.
pub proof fn a_wake_never_meets_a_coast(
  sea: Sea,
  wake: [Fix],
  i: Int,
  edge: Int,
  a: Int,
  b: Int,
  whole: Int,
) {
  require 1 <= i < wake.size, 0 <= edge < sea.chart.edges.size
  require is_afloat_between(sea, wake[i - 1], wake[i])

  spec line = sea.chart.own_line(Line { from: wake[i - 1].point, to: wake[i].point })

  claim not geo.meet(line, sea.chart.edges[edge].line, a, b, whole)

  if geo.meet(line, sea.chart.edges[edge].line, a, b, whole) {
    geo.lines_that_meet_touch(line, sea.chart.edges[edge].line, a, b, whole)
  }
}

// Nor is it ever in more wind than the limit.
pub proof fn a_wake_never_has_too_much_wind(
  sea: Sea,
  max_wind: Strength,
  wake: [Fix],
  i: Int,
  time: Int,
  point: Point,
) {
  require 1 <= i < wake.size, stays_within_limit(sea, max_wind, wake)

  spec (from, to) = (wake[i - 1], wake[i])

  require from.time <= time <= to.time
  require min(from.point.x, to.point.x) <= point.x <= max(from.point.x, to.point.x)
  require min(from.point.y, to.point.y) <= point.y <= max(from.point.y, to.point.y)

  claim sea.wind.covers(time, point) and sea.wind.strength_at(time, point) <= max_wind
}
