// What the skipper asks for, and which stretches of water that allows.

import ./caution { Caution }
import ./clearance { Piece, all_parts }
import ./engine { Engine }
import ./geo { Bounds, Line, Point, Position, Vector }
import ./offing { Rule }
import ./pilotage { Pilotage }
import ./sailing { Helm, Step, Tack, Tolerance }
import ./sea { Fix, Sea }
import ./wind { Strength, Window }
import ./yacht { Boat, BoatFault, Yacht }

pub data Request {
  from: Position,
  to: Position,

  // The most forecast wind that the crew will accept, in knots.
  max_wind: F64,

  // How far to keep from land, from 0.1 to 20 miles. An end of the passage may be nearer than that.
  offing: F64,

  // With none, the boat only sails.
  engine: Engine? = none,

  // How far from each end the route may go close to land, whatever the offing.
  pilotage: Pilotage = Pilotage {},
}

pub type PlaceFault = not_a_position | outside_forecast | on_land

pub type RequestFault =
  | bad_boat(BoatFault)
  | bad_start(PlaceFault)
  | bad_destination(PlaceFault)
  | bad_wind_limit
  | bad_offing
  | bad_engine
  | bad_pilotage

// A helm is never quite on the planned track, so a route that shaved a headland would hit it.
const min_offing = 0.1
const max_offing = 20.0

// For the same reason, the wind limit also holds this many miles to each side of the track.
const wind_margin = 0.25

// Only within this many miles of an end is the offing ever eased to less than `min_offing`.
const harbor_miles = 0.5

// A step that begins this many miles from an end may pass through its harbor.
const near_an_end = 2.0

// A boat is at sea from half its offing, give or take this many miles, which is about a meter.
const at_sea_slack = 0.0005

// Rounding a place to a Point can put it this many miles nearer to land. A boat that's holding off
// is let off no more than that, since it could lose as much again at each replan.
const rounding_miles = 0.00005

// A distance from land, at the scale of the latitude that's `lean` miles nearer to the pole.
data Room { miles: F64, lean: F64 }

// The places within some miles of an end. Measured by `narrowing`, none seems nearer than it is.
pub data Zone { middle: Point, miles: F64, narrowing: F64 }

// An end of the passage, its `room` from land up to two offings, and the offing that's kept `near`
// it.
pub data End { point: Point, room: F64, offing: F64, near: Zone, pilotage: Zone? }

pub type Voyage {
  pub readonly sea: read Sea,
  pub readonly yacht: Yacht,
  pub readonly start: End,
  pub readonly destination: End,
  pub readonly max_wind: Strength,
  pub readonly offing_rule: Rule,
  pub tolerance: Tolerance = sailing.usual_tolerance,
  pub readonly offing: F64,

  // If the boat is holding off or keeping a cable, it's the room that it keeps around the start.
  held: List<Room> = [],

  // What such a boat keeps in the start's harbor, however the destination eases the offing there.
  under_way: F64 = 0.0,
}
  // Both ends are on the water side of every coast.
  claim not @sea.chart.is_inland(@start.point) and not @sea.chart.is_inland(@destination.point)

pub fn Voyage.new(sea: Sea, boat: Boat, request: Request) -> Voyage fails RequestFault {
  // It's the voyage that was asked for.
  claim if succeeds {
    identical(result.sea, sea)
      and sea.point(request.from) == result.start.point
      and sea.point(request.to) == result.destination.point
      and wind.knots(result.max_wind) <= request.max_wind + 1e-9
      and identical(engine.motor_of(request.engine), some(result.yacht.motor))
      and result.offing_rule == Rule.new(
        sea.chart, request.offing, result.start.point, result.destination.point, request.pilotage,
      )
  }

  // Pilotage is only taken if it's in range, and only blamed if it isn't.
  spec is_in_range =
    0.0 <= request.pilotage.start <= 10.0 and 0.0 <= request.pilotage.destination <= 10.0
  claim if succeeds { is_in_range }
  claim if fails :bad_pilotage { not is_in_range }

  motor = engine.motor_of(request.engine) else fail :bad_engine
  yacht = Yacht.new(boat, motor) catch fault { fail RequestFault.bad_boat(fault) }
  max_wind = wind.at_most(request.max_wind) else fail :bad_wind_limit
  (offing, pilotage) = (request.offing, request.pilotage)
  if not min_offing <= offing <= max_offing { fail :bad_offing }
  if not pilotage.is_in_range() { fail :bad_pilotage }

  start = end_at(sea, request.from, offing, pilotage.start) catch fault {
    fail RequestFault.bad_start(fault)
  }

  destination = end_at(sea, request.to, offing, pilotage.destination) catch fault {
    fail RequestFault.bad_destination(fault)
  }

  offing_rule = Rule.new(sea.chart, offing, start.point, destination.point, pilotage)
  Voyage { sea, yacht, start, destination, max_wind, offing_rule, offing }
}

// Returns the voyage of a boat that takes a caution. Returns none if that doesn't suit the boat, or
// would change nothing.
pub fn Voyage.taking(self, caution: Caution) -> Voyage? {
  claim if result is some(strict) {
    strict.is_as_strict_as(self)
      and strict.offing_rule == match caution {
        :holding_off => @offing_rule.holding_off(@sea.chart)
        :cable_unpiloted => @offing_rule.keeping_a_cable(@sea.chart).without_start_pilotage()
        :cable => @offing_rule.keeping_a_cable(@sea.chart)
        :unpiloted => @offing_rule.without_start_pilotage()
      }
  }

  kept = match caution.keeps {
    :whole_offing => return @holding_off()
    :cable => try @keeping_a_cable()
    :eased_offing => copy self
  }

  if caution.forgoes_pilotage { kept.forgoing_pilotage() } else { kept }
}

// Returns the voyage of a boat that keeps its whole offing around the start, or the room that it
// has there if that's less. Returns none if it's too near to land to be at sea, or so far that
// only pilotage eases anything.
fn Voyage.holding_off(self) -> Voyage? {
  claim if result is some(held) {
    held.is_as_strict_as(self) and held.offing_rule == @offing_rule.holding_off(@sea.chart)
  }

  if not @is_at_sea() or @start.offing >= @offing { return none }

  offing = min(@offing, @start.room)
  Voyage {
    ..self,
    start: End { ..@start, offing, pilotage: none },
    offing_rule: @offing_rule.holding_off(@sea.chart),
    held: @rooms_up_to(offing),
    under_way: min(min_offing, @start.room),
  }
}

// Returns the voyage of a boat that keeps `min_offing` around the start, or the room that it has
// there if that's less. Returns none if it would keep that anyway.
fn Voyage.keeping_a_cable(self) -> Voyage? {
  claim if result is some(wary) {
    wary.is_as_strict_as(self) and wary.offing_rule == @offing_rule.keeping_a_cable(@sea.chart)
  }

  if not @is_eased_below_a_cable() { return none }

  under_way = min(min_offing, @start.room)
  offing = max(@start.offing, under_way)
  Voyage {
    ..self,
    start: End { ..@start, offing },
    offing_rule: @offing_rule.keeping_a_cable(@sea.chart),
    held: @rooms_up_to(offing),
    under_way,
  }
}

// Says whether either end may ease the offing to less than `min_offing` in the start's harbor.
fn Voyage.is_eased_below_a_cable(self) -> Bool {
  spot = Line { from: @start.point, to: @start.point }
  is_eased_by_destination = @destination.offing < min_offing
    and @miles_from(@destination.near, spot, 0.0) <= @destination.near.miles + harbor_miles
    and not @is_clear(spot, harbor_miles + min_offing)
  @start.offing < min_offing or is_eased_by_destination
}

// The first measure is the audit's. The second is `is_clear`'s, which keeps a whole offing whole on
// the globe too.
fn Voyage.rooms_up_to(self, offing: F64) -> List<Room> {
  [0.0, offing / 2.0].map(lean => {
    room = @sea.chart.sea_room(@start.point, offing + rounding_miles, lean)
    Room { miles: max(0.0, room - rounding_miles), lean }
  })
}

// Returns the voyage of a boat at sea that does without the start's pilotage. Returns none if it
// isn't at sea, or if that pilotage comes within the offing of no land.
fn Voyage.forgoing_pilotage(take self) -> Voyage? {
  claim if result is some(forgone) {
    forgone.is_as_strict_as(self) and forgone.offing_rule == @offing_rule.without_start_pilotage()
  }

  zone = try @start.pilotage
  if not @is_at_sea() or not @is_near_land(@start.point, zone.miles) { return none }
  Voyage {
    ..self,
    start: End { ..@start, pilotage: none },
    offing_rule: @offing_rule.without_start_pilotage(),
  }
}

fn Voyage.is_at_sea(self) -> Bool { @start.room + at_sea_slack >= @offing / 2.0 }

// It's the same passage, but the offing may be eased less.
pub spec fn Voyage.is_as_strict_as(self, other: Voyage) -> Bool {
  identical(@sea, other.sea)
    and @start.point == other.start.point
    and @destination.point == other.destination.point
    and @max_wind == other.max_wind
    and identical(@yacht, other.yacht)
    and @offing_rule.is_as_strict_as(other.offing_rule)
}

fn end_at(sea: Sea, position: Position, offing: F64, pilotage: F64) -> End fails PlaceFault {
  claim if succeeds {
    sea.point(position) == result.point and not sea.chart.is_inland(result.point)
  }

  point = sea.point(position) else fail :not_a_position
  if not sea.covers_place(point) { fail :outside_forecast }
  if sea.chart.is_land(point) { fail :on_land }

  // A boat has to be able to leave a harbor, so there it keeps just half of the room that it has.
  room = sea.chart.sea_room(point, 2.0 * offing)
  End {
    point,
    room,
    offing: room / 2.0,
    near: Zone.new(point, 2.0 * offing),
    pilotage: if pilotage > 0.0 { Zone.new(point, pilotage) } else { none },
  }
}

// Its narrowing also serves for the harbor, which may reach further.
fn Zone.new(middle: Point, miles: F64) -> Zone {
  toward_equator = max(0.0, F64(middle.y.abs()) - max(miles / 2.0, harbor_miles) * geo.mile)
  Zone { middle, miles, narrowing: geo.narrowing_at(toward_equator) }
}

// Returns the destination, as a boat at a point steers for it.
pub fn Voyage.goal(self, from: Point) -> Point { @sea.seen_from(from, @destination.point) }

// Why a step can't be sailed.
pub type Obstacle = land | wind | edge_of_forecast

pub fn Voyage.sail(self, from: Fix, tack: Tack?, helm: Helm, seconds: Int) -> Step fails Obstacle {
  step = @sail_blind(from, tack, helm, seconds) else fail :edge_of_forecast
  @check(step)
  step
}

// Sails a step that has yet to be checked. Returns none if it would leave the forecast.
pub fn Voyage.sail_blind(self, from: Fix, tack: Tack?, helm: Helm, seconds: Int) -> Step? {
  // A run needs room for its bend, so beside a quay the runs have to be straighter.
  var tolerance = @tolerance
  for end in [@start, @destination] {
    bend = max(end.offing, from.doubt) / 4.0
    if bend < tolerance.bend and end.point.miles_to(from.point) < near_an_end {
      tolerance.bend = bend
    }
  }

  sailing.sail(@sea, @yacht, from, tack, helm, seconds, tolerance)
}

// Sails blind too, but ends the step early if the wind shifts across the boat, so that the next
// step begins with the turn.
pub fn Voyage.sail_to_shift(self, from: Fix, tack: Tack?, helm: Helm, seconds: Int) -> Step? {
  var step = try @sail_blind(from, tack, helm, seconds)
  if not step.misses_a_turn(@yacht) { return step }

  // Each shorter step has a better estimate of the time.
  while step.shift is some(time) and time < step.to.time {
    step = try @sail_blind(from, tack, helm, time - from.time)
  }

  step
}

pub fn Voyage.check(self, step: Step) fails Obstacle {
  if step.helm is :motor(_) and not @may_motor(step) { fail :wind }

  var from = step.from
  for to in step.via {
    @check_run(from, to, step.bend)
    from = to
  }

  @check_run(from, step.to, step.bend)
}

// Says whether the wind is light enough for the engine all through a step.
pub fn Voyage.may_motor(self, step: Step) -> Bool {
  var from = step.from
  for to in step.via {
    if not @may_motor_between(from, to) { return false }
    from = to
  }

  @may_motor_between(from, step.to)
}

pub fn Voyage.may_motor_between(self, from: Fix, to: Fix) -> Bool {
  @sea.wind.is_within(@window(from, to, wind_margin), @yacht.motor.max_wind)
}

fn Voyage.check_run(self, from: Fix, to: Fix, bend: F64) fails Obstacle {
  if not @sea.wind.is_within(@window(from, to, wind_margin), @max_wind) { fail :wind }

  // However far the offing is eased, there has to be room for the boat to be off its track.
  track = Line { from: from.point, to: to.point }
  if not @keeps_offing(track, from.doubt + 2.0 * bend) { fail :land }
}

// Says whether the straight way between two places keeps the offing, however long it is.
pub fn Voyage.is_in_sight(self, from: Point, to: Point) -> Bool {
  (here, there) = (@sea.chart.own_point(from), @sea.chart.own_point(to))
  way = Line { from: here, to: @sea.seen_from(here, there) }

  // The chart only reaches a little past a join, so a way across one is tried from both ends.
  @keeps_offing(way, 0.0)
    and (way.to == there
      or @keeps_offing(Line { from: there, to: @sea.seen_from(there, here) }, 0.0))
}

// Says whether each place on a track keeps its own offing, and at least `least` miles from land.
fn Voyage.keeps_offing(self, track: Line, least: F64) -> Bool {
  if @is_clear(track, max(@offing, least)) { return true }

  // The offing only changes where the track crosses a circle around an end, so it's cut there.
  var cuts = List<F64>()
  for end in [@start, @destination] {
    point = @sea.seen_from(track.from, end.point)
    for circle in [some(Zone { ..end.near, miles: harbor_miles }), some(end.near), end.pilotage] {
      zone = circle else continue
      if track.shares_within(zone.miles, point, zone.narrowing) is some((enters, leaves)) {
        cuts.extend([enters, leaves])
      }
    }
  }

  if cuts.is_empty() { return false }
  cuts.extend([0.0, 1.0])
  cuts.sort_by(share => share)
  cuts.dedup()
  every i in 1..cuts.size {
    part = Line { from: track.part_way(cuts[i - 1]), to: track.part_way(cuts[i]) }
    middle = (cuts[i - 1] + cuts[i]) / 2.0
    miles = max(@offing_where(zone => @miles_from(zone, track, middle)), least)
    is_held = not @held.is_empty()
      and miles <= @start.offing
      and @miles_from(@start.near, track, middle) <= 2.0 * @offing
    @is_clear(part, miles)
      or (is_held and @held.all(room => @keeps_room(Piece { line: part }, room)))
  }
}

// A boat that's holding off may have no room to spare, so the caution in `is_clear` would stop it
// before it began. This measures each place on a piece at its own latitude.
fn Voyage.keeps_room(self, piece: Piece, room: Room) -> Bool {
  decreases piece.last - piece.first

  part = Line {
    from: piece.line.part_way(F64(piece.first) / F64(all_parts)),
    to: piece.line.part_way(F64(piece.last) / F64(all_parts)),
  }

  area = part.bounds()
  (low, high) = (area.least_latitude(), max(area.south.abs(), area.north.abs()))
  lean = room.lean * geo.mile
  if @sea.chart.is_clear(part, room.miles, geo.narrowing_at(F64(high) + lean)) { return true }
  if not @sea.chart.is_clear(part, room.miles, geo.narrowing_at(F64(low) + lean)) { return false }

  if high - low <= 1 or piece.last - piece.first <= 1 { return true }
  middle = (piece.first + piece.last) / 2
  @keeps_room(Piece { ..piece, last: middle }, room)
    and @keeps_room(Piece { ..piece, first: middle }, room)
}

// The place isn't rounded to a Point, which could move it into a circle that the track just misses.
fn Voyage.miles_from(self, zone: Zone, track: Line, share: F64) -> F64 {
  sailed = track.from.offset_to(track.to, zone.narrowing).times(share)
  point = @sea.seen_from(track.from, zone.middle)
  point.offset_to(track.from, zone.narrowing).plus(sailed).length()
}

// Returns the offing at a place that's some miles from the middle of each zone. Within two offings
// of an end, a boat keeps only the offing that there's room for at that end. Within its pilotage,
// it need keep no more than `min_offing`.
pub fn Voyage.offing_where(self, miles_from: fn(Zone) -> F64) -> F64 {
  var offing = @offing, least = min_offing
  for (end, least_in_harbor) in [(@start, @under_way), (@destination, 0.0)] {
    miles = miles_from(end.near)
    if miles <= end.near.miles { offing = min(offing, end.offing) }
    if miles <= harbor_miles { least = least_in_harbor }
    if end.pilotage is some(zone) and miles_from(zone) <= zone.miles {
      offing = min(offing, min_offing)
    }
  }

  max(offing, least)
}

// Measures as if the land were on the side toward the pole, so that it never seems further off
// than it is.
fn Voyage.is_clear(self, track: Line, miles: F64) -> Bool {
  toward_pole = F64(max(track.from.y.abs(), track.to.y.abs())) + miles / 2.0 * geo.mile
  @sea.chart.is_clear(track, miles, geo.narrowing_at(toward_pole))
}

// Says whether a boat could stray this many miles from a straight run, and still meet no obstacle.
pub fn Voyage.has_room(self, from: Fix, to: Fix, miles: F64) -> Bool {
  track = Line { from: from.point, to: to.point }
  @sea.wind.is_within(@window(from, to, wind_margin + miles), @max_wind)
    and @is_clear(track, @offing + miles)
}

// Returns the square that reaches `miles` each way from a fix, for some seconds, if all of it is
// more than `spare` miles from any obstacle.
pub fn Voyage.clearing(self, from: Fix, seconds: Int, miles: F64, spare: F64) -> Window? {
  later = Fix { ..from, time: from.time + seconds }
  to_corner = 1.5 * miles
  if not @has_room(from, later, to_corner + spare) { return none }
  Window {
    start: from.time,
    end: later.time,
    area: from.point.bounds().widened(miles, from.point.narrowing()),
  }
}

// Says whether a place is within this many miles of the offing.
pub fn Voyage.is_near_land(self, point: Point, miles: F64) -> Bool {
  not @is_clear(Line { from: point, to: point }, @offing + miles)
}

// Says whether the offing is within some miles of a place on two opposite sides.
pub fn Voyage.is_hemmed_in(self, point: Point, miles: F64) -> Bool {
  [0.0, 45.0, 90.0, 135.0].any(bearing => [miles, -miles].all(reach => {
    to = point.moved(Vector.toward(bearing).times(reach), point.narrowing())
      else panic("a forecast is far from the poles")
    not @keeps_offing(Line { from: point, to }, 0.0)
  }))
}

// Returns a strength that the wind doesn't pass while the boat goes from one fix to another.
pub fn Voyage.peak_wind(self, from: Fix, to: Fix) -> Strength {
  @sea.wind.peak(@window(from, to, wind_margin))
}

fn Voyage.window(self, from: Fix, to: Fix, margin: F64) -> Window {
  near = Line { from: from.point, to: to.point }.bounds().widened(margin, from.point.narrowing())
  (x, y, is_round) = (@sea.wind.field.x, @sea.wind.field.y, @sea.wind.field.is_round)
  area = Bounds {
    west: if is_round { near.west } else { max(near.west, x.first) },
    east: if is_round { near.east } else { min(near.east, x.last()) },
    south: max(near.south, y.first),
    north: min(near.north, y.last()),
  }

  Window { start: from.time, end: to.time, area }
}
