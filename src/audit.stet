// The last check of a route, which decides whether it may be given to the skipper.
//
// It's slow and plain on purpose. It uses none of the search's indexes, margins or shortcuts, so a
// slip in one of those can't put a boat ashore.

import ./geo { Line, Point }
import ./sea { Fix, Sea }
import ./wind { Strength, Window }

// The boat goes straight from each fix to the next.
pub fn is_safe(sea: Sea, max_wind: Strength, track: [Fix]) -> Bool {
  every i in 1..track.size { is_safe_between(sea, max_wind, track[i - 1], track[i]) }
}

fn is_safe_between(sea: Sea, max_wind: Strength, from: Fix, to: Fix) -> Bool {
  line = Line { from: from.point, to: to.point }
  window = Window { start: from.time, end: to.time, area: line.bounds() }
  from.time <= to.time
    and sea.covers(from)
    and sea.covers(to)
    and sea.wind.peak(window) <= max_wind
    and sea.chart.edges.all(edge => not line.touches(edge.line))
}

// **Land.** No place along a safe track is also a place on a coast.
pub proof fn never_meets_a_coast(
  sea: Sea,
  max_wind: Strength,
  track: [Fix],
  i: Int,
  edge: Int,
  a: Int,
  b: Int,
  whole: Int,
) {
  require is_safe(sea, max_wind, track), 1 <= i < track.size, 0 <= edge < sea.chart.edges.size

  spec line = Line { from: track[i - 1].point, to: track[i].point }

  claim not geo.meet(line, sea.chart.edges[edge].line, a, b, whole)

  if geo.meet(line, sea.chart.edges[edge].line, a, b, whole) {
    geo.lines_that_meet_touch(line, sea.chart.edges[edge].line, a, b, whole)
  }
}

// **Wind.** Wherever the boat is between two fixes of a safe track, and whenever it's there, the
// forecast covers it and the wind is within the limit.
pub proof fn never_has_too_much_wind(
  sea: Sea,
  max_wind: Strength,
  track: [Fix],
  i: Int,
  time: Int,
  point: Point,
) {
  require is_safe(sea, max_wind, track), 1 <= i < track.size

  spec (from, to) = (track[i - 1], track[i])

  require from.time <= time <= to.time
  require min(from.point.x, to.point.x) <= point.x <= max(from.point.x, to.point.x)
  require min(from.point.y, to.point.y) <= point.y <= max(from.point.y, to.point.y)

  claim sea.wind.covers(time, point) and sea.wind.strength_at(time, point) <= max_wind

  spec area = Line { from: from.point, to: to.point }.bounds()
  wind.peak_misses_nothing(sea.wind, Window { start: from.time, end: to.time, area }, time, point)
}

// **Forecast.** A safe track never runs past the end of either forecast.
pub proof fn never_outlasts_the_forecast(sea: Sea, max_wind: Strength, track: [Fix], i: Int) {
  require is_safe(sea, max_wind, track), 1 <= i < track.size

  claim track[i].time <= sea.wind.field.time.last()
  claim if sea.current is some(current) { track[i].time <= current.time.last() }
}
