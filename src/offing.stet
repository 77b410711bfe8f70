// The audit of a track's offing. It has its own statement of the rule, and uses none of the
// search's indexes or shortcuts.

part proofs/offing

import ./chart { Chart }
import ./clearance { Distance, Piece, Place, Scale }
import ./geo { Bounds, Line, Point }
import ./pilotage { Pilotage }
import ./sea { Fix }

// Distances are in millionths of a degree. These are a tenth of a mile, and half a mile.
const cable = 1667
const harbor = 8334

// The search rounds its positions, so each distance in the rule is let off this much. It's 0.9 m.
const slack = 8

// Looking through the whole chart is slow, so that's done for this many runs at a time.
const runs_per_look = 32

// The offing is at most 20 miles.
type Offing = Int where 0 <= it <= geo.degree / 3

type UpToACable = Int where 0 <= it <= cable

// `least_in_harbor` is what's kept in the start's harbor, however the offing is eased there. It's 0
// for a boat that may be at its berth.
pub type Rule { asked: Offing, start: End, destination: End, least_in_harbor: UpToACable = 0 }

// `eased` is half of the end's own distance from land, if that's less than was asked for. For a
// boat that's holding off, it's all of that distance. `pilotage` is 0 if the end has none.
data End { point: Point, scale: Scale, eased: Offing, pilotage: Offing }

pub fn Rule.new(
  chart: Chart,
  miles: F64,
  start: Point,
  destination: Point,
  pilotage: Pilotage = Pilotage {},
) -> Rule {
  Rule {
    asked: to_offing(miles),
    start: end_at(chart, miles, start, pilotage.start),
    destination: end_at(chart, miles, destination, pilotage.destination),
  }
}

// The rule for a boat that's at sea, and doesn't give away the room that it has.
pub fn Rule.holding_off(self, chart: Chart) -> Rule {
  claim result.is_as_strict_as(self) and result.start.pilotage == 0

  room = to_offing(chart.sea_room(@start.point, F64(@asked) / geo.mile))
  wary = @keeping_a_cable(chart)
  Rule { ..wary, start: End { ..@start, eased: max(wary.start.eased, room), pilotage: 0 } }
}

// The rule for a boat that keeps a cable from land, or the room that it has if that's less.
pub fn Rule.keeping_a_cable(self, chart: Chart) -> Rule {
  claim result.is_as_strict_as(self)

  room = min(cable, to_offing(chart.sea_room(@start.point, 0.1)))
  Rule {
    ..self,
    start: End { ..@start, eased: max(@start.eased, room) },
    least_in_harbor: max(@least_in_harbor, room),
  }
}

pub fn Rule.without_start_pilotage(self) -> Rule {
  claim result.is_as_strict_as(self) and result.start.pilotage == 0

  Rule { ..self, start: End { ..@start, pilotage: 0 } }
}

pub spec fn Rule.is_as_strict_as(self, other: Rule) -> Bool {
  @start.eased >= other.start.eased
    and @least_in_harbor >= other.least_in_harbor
    and (@start.pilotage == 0 or @start.pilotage == other.start.pilotage)
    and self == Rule {
      ..other,
      start: End { ..other.start, eased: @start.eased, pilotage: @start.pilotage },
      least_in_harbor: @least_in_harbor,
    }
}

fn end_at(chart: Chart, miles: F64, point: Point, pilotage_miles: F64) -> End {
  eased = to_offing(chart.sea_room(point, 2.0 * miles) / 2.0)

  // It's rounded up, so that a little pilotage isn't taken for none.
  pilotage = (pilotage_miles * geo.mile).ceil().to_int(0, geo.degree / 3)
    else panic("pilotage is at most 10 miles")
  End { point, scale: clearance.scales_at(point.y).0, eased, pilotage }
}

fn to_offing(miles: F64) -> Offing {
  (miles * geo.mile).round().to_int(0, geo.degree / 3) else panic("an offing is at most 20 miles")
}

// A run is measured at the scale of its latitude that's nearest to the equator.
fn scale_of(run: Line) -> Scale {
  area = run.bounds()
  clearance.scales_at(max(area.south, min(0, area.north))).1
}

// How far from land a place has to be, as README.md gives it.
spec fn Rule.offing_at(self, place: Place) -> Int {
  usual = @usual_offing_at(place)
  if @start.pilots(place) or @destination.pilots(place) { min(usual, cable - slack) } else { usual }
}

// How far it has to be with no pilotage.
spec fn Rule.usual_offing_at(self, place: Place) -> Int {
  var offing = @asked
  if @start.is_near(place, 2 * @asked) { offing = min(offing, @start.eased) }
  if @destination.is_near(place, 2 * @asked) { offing = min(offing, @destination.eased) }
  if not @destination.is_near(place, harbor) {
    offing = max(offing, if @start.is_near(place, harbor) { @least_in_harbor } else { cable })
  }

  max(0, offing - slack)
}

spec fn End.is_near(self, place: Place, distance: Int) -> Bool {
  place.is_within(distance + slack, @point.beside(place.line.from), @scale)
}

spec fn End.pilots(self, place: Place) -> Bool { @pilotage > 0 and @is_near(place, @pilotage) }

// A place on a run and a place on an edge, each some parts in `whole` of the way along.
spec data Pair { on_run: Int, on_edge: Int, whole: Int }

spec fn Rule.holds_for(self, run: Line, edge: Line, pair: Pair) -> Bool {
  Pair { on_run, on_edge, whole } = pair
  if not (whole > 0 and 0 <= on_run <= whole and 0 <= on_edge <= whole) { return true }
  place = Place { line: run, parts: on_run, whole }
  place.is_clear_of(edge, on_edge, @offing_at(place), scale_of(run))
}

// Every place on the run keeps its own offing from every place on every coast.
spec fn Rule.holds_along(self, chart: Chart, run: Line) -> Bool {
  every edge in chart.edges { @holds_off(run, edge.line) }
}

spec fn Rule.holds_off(self, run: Line, edge: Line) -> Bool {
  every pair: Pair { @holds_for(run, edge, pair) }
}

pub spec fn Rule.holds(self, chart: Chart, track: [Fix]) -> Bool {
  every i in 1..track.size { @holds_along(chart, run_to(chart, track, i)) }
}

fn run_to(chart: Chart, track: [Fix], i: Int) -> Line {
  chart.own_line(Line { from: track[i - 1].point, to: track[i].point })
}

pub fn Rule.is_kept<E>(self, chart: Chart, track: [Fix], watch: fn() fails E) -> Bool fails E {
  claim if succeeds and result { @holds(chart, track) }

  var first = 1
  while first < track.size {
    invariant first >= 1
      and every i in 1..min(first, track.size) { @holds_along(chart, run_to(chart, track, i)) }

    end = min(first + runs_per_look, track.size)
    runs = List.filled_by(end - first, i => run_to(chart, track, first + i))
    if not @is_kept_by_runs(chart, runs, watch) { return false }
    prove every i in first..end { runs[i - first] == run_to(chart, track, i) }
    first = end
  }

  true
}

fn Rule.is_kept_by_runs<E>(self, chart: Chart, runs: [Line], watch: fn() fails E) -> Bool fails E {
  claim if succeeds and result {
    every run in runs { @holds_along(chart, run) }
  }

  is_kept =
    chart.all_pass(runs, run => @box_around(run), watch, (run, edge) => @is_kept_by_run(run, edge))
  if not is_kept { return false }

  prove every run in runs {
    every edge in chart.edges { @holds_off(run, edge.line) }
  } by {
    if not edge.line.bounds().overlaps(@box_around(run)) {
      holds_off_a_far_edge(self, run, edge.line)
    }
  }

  true
}

fn Rule.box_around(self, run: Line) -> Bounds {
  clearance.box_around(run, max(@asked, cable), scale_of(run))
}

fn Rule.is_kept_by_run(self, run: Line, edge: Line) -> Bool {
  claim if result { @holds_off(run, edge) }

  if edge.bounds().overlaps(@box_around(run)) { return @is_kept_by(Piece { line: run }, edge) }

  proof holds_off_a_far_edge(self, run, edge)
  true
}

// A piece is held to the most that any place on it may need. If that's too much, it's cut in two.
fn Rule.is_kept_by(self, piece: Piece, edge: Line) -> Bool {
  claim if result { @holds_on(piece, edge) }
  decreases piece.last - piece.first

  if piece.is_clear_of(edge, @most_needed(piece), scale_of(piece.line)) {
    proof holds_on_a_clear_piece(self, piece, edge)
    return true
  }

  if piece.last - piece.first <= 1 { return false }
  middle = (piece.first + piece.last) / 2
  @is_kept_by(Piece { ..piece, last: middle }, edge)
    and @is_kept_by(Piece { ..piece, first: middle }, edge)
}

fn Rule.most_needed(self, piece: Piece) -> Distance {
  eased = min(@start.eases(piece, @asked), @destination.eases(piece, @asked))
  least = if @destination.surrounds(piece, harbor) {
    slack
  } else if @start.surrounds(piece, harbor) {
    max(slack, @least_in_harbor)
  } else {
    cable
  }

  max(eased, least) - slack
}

fn End.eases(self, piece: Piece, asked: Offing) -> Offing {
  usual = if @surrounds(piece, 2 * asked) { min(@eased, asked) } else { asked }
  if @pilotage > 0 and @surrounds(piece, @pilotage) { min(usual, cable) } else { usual }
}

fn End.surrounds(self, piece: Piece, distance: Int) -> Bool {
  piece.is_within(distance + slack, @point.beside(piece.line.from), @scale)
}

// **Pilotage.** It never lets a place be within 0.1 miles of land, less a meter, unless it could be
// with no pilotage. Nor does it ever ask for more room, or change anything outside its distances.
pub proof fn pilotage_keeps_a_cable(
  chart: Chart,
  miles: F64,
  start: Point,
  destination: Point,
  pilotage: Pilotage,
  place: Place,
) {
  claim if Rule.new(chart, miles, start, destination, pilotage) returns given
      and Rule.new(chart, miles, start, destination, Pilotage {}) returns without {
    (needed, usual) = (given.offing_at(place), without.usual_offing_at(place))
    is_within = given.start.is_near(place, given.start.pilotage)
      or given.destination.is_near(place, given.destination.pilotage)
    without.offing_at(place) == usual
      and (needed == usual or (is_within and geo.degree / 600 - 8 <= needed < usual))
  }
}

// **Replans.** A boat that keeps a cable may be nowhere within 0.1 miles of land, or within its
// present distance if that's less, give or take a meter. The one exception is within half a mile of
// a destination that's eased to less.
pub proof fn a_cable_is_kept(rule: Rule, strict: Rule, chart: Chart, place: Place) {
  require rule.asked >= cable

  claim if rule.keeping_a_cable(chart) returns wary
      and strict.is_as_strict_as(wary)
      and to_offing(chart.sea_room(rule.start.point, 0.1)) returns room {
    strict.offing_at(place) >= min(geo.degree / 600, room) - 8
      or (rule.destination.is_near(place, harbor) and rule.destination.eased < cable)
  }
}

// A boat that holds off keeps a cable too.
pub proof fn holding_off_keeps_a_cable(rule: Rule, chart: Chart) {
  claim if rule.holding_off(chart) returns held and rule.keeping_a_cable(chart) returns wary {
    held.is_as_strict_as(wary)
  }
}
