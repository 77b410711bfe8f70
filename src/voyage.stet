// What the skipper asks for, and which stretches of water that allows.

import ./geo { Bounds, Line, Point, Position }
import ./sailing { Helm, Step, Tack, Tolerance }
import ./sea { Fix, Sea }
import ./wind { Strength, Window }
import ./yacht { Boat, BoatFault, Yacht }

pub data Request {
  from: Position,
  to: Position,

  // The most forecast wind that the crew will accept, in knots.
  max_wind: F64,

  // How far to keep from land, from 0.1 to 20 miles. An end of the passage may be nearer than that.
  offing: F64,
}

pub type PlaceFault = not_a_position | outside_forecast | on_land

pub type RequestFault =
  | bad_boat(BoatFault)
  | bad_start(PlaceFault)
  | bad_destination(PlaceFault)
  | bad_wind_limit
  | bad_offing

// A helm is never quite on the planned track, so a route that shaved a headland would hit it.
const min_offing = 0.1
const max_offing = 20.0

// For the same reason, the wind limit also holds this many miles to each side of the track.
const wind_margin = 0.25

// A step that begins this many miles from an end may pass through its harbor.
const near_an_end = 2.0

// An end of the passage, and the offing that's kept near it.
pub data End { point: Point, offing: F64 }

pub type Voyage {
  pub readonly sea: read Sea,
  pub readonly yacht: Yacht,
  pub readonly start: End,
  pub readonly destination: End,
  pub readonly max_wind: Strength,
  pub tolerance: Tolerance = sailing.usual_tolerance,
  offing: F64,
}

pub fn Voyage.new(sea: Sea, boat: Boat, request: Request) -> Voyage fails RequestFault {
  yacht = Yacht.new(boat) catch fault { fail RequestFault.bad_boat(fault) }
  max_wind = wind.at_most(request.max_wind) else fail :bad_wind_limit
  offing = request.offing
  if not min_offing <= offing <= max_offing { fail :bad_offing }

  start = end_at(sea, request.from, offing) catch fault { fail RequestFault.bad_start(fault) }
  destination = end_at(sea, request.to, offing) catch fault {
    fail RequestFault.bad_destination(fault)
  }

  Voyage { sea, yacht, start, destination, max_wind, offing }
}

fn end_at(sea: Sea, position: Position, offing: F64) -> End fails PlaceFault {
  point = sea.point(position) else fail :not_a_position
  if not sea.covers_place(point) { fail :outside_forecast }
  if sea.chart.is_land(point) { fail :on_land }

  // A boat has to be able to leave a harbor, so there it keeps just half of the room that it has.
  End { point, offing: sea.chart.sea_room(point, 2.0 * offing) / 2.0 }
}

// Why a step can't be sailed.
pub type Obstacle = land | wind | edge_of_forecast

pub fn Voyage.sail(self, from: Fix, tack: Tack?, helm: Helm, seconds: Int) -> Step fails Obstacle {
  step = @sail_blind(from, tack, helm, seconds) else fail :edge_of_forecast
  @check(step)
  step
}

// Sails a step that has yet to be checked. Returns none if it would leave the forecast.
pub fn Voyage.sail_blind(self, from: Fix, tack: Tack?, helm: Helm, seconds: Int) -> Step? {
  // A run needs room for its bend, so beside a quay the runs have to be straighter.
  var tolerance = @tolerance
  for end in [@start, @destination] {
    bend = max(end.offing, from.doubt) / 4.0
    if bend < tolerance.bend and end.point.miles_to(from.point) < near_an_end {
      tolerance.bend = bend
    }
  }

  sailing.sail(@sea, @yacht, from, tack, helm, seconds, tolerance)
}

pub fn Voyage.check(self, step: Step) fails Obstacle {
  var from = step.from
  for to in step.via {
    @check_run(from, to, step.bend)
    from = to
  }

  @check_run(from, step.to, step.bend)
}

fn Voyage.check_run(self, from: Fix, to: Fix, bend: F64) fails Obstacle {
  if not @sea.wind.is_within(@window(from, to, wind_margin), @max_wind) { fail :wind }

  track = Line { from: from.point, to: to.point }
  narrowing = from.point.narrowing()

  // However far the offing is eased, there has to be room for the boat to be off its track.
  room = max(@offing_for(track, narrowing), from.doubt + 2.0 * bend)
  if not @sea.chart.is_clear(track, room, narrowing) { fail :land }
}

// Says whether a boat could stray this many miles from a straight run, and still meet no obstacle.
pub fn Voyage.has_room(self, from: Fix, to: Fix, miles: F64) -> Bool {
  track = Line { from: from.point, to: to.point }
  @sea.wind.is_within(@window(from, to, wind_margin + miles), @max_wind)
    and @sea.chart.is_clear(track, @offing + miles, from.point.narrowing())
}

// Says whether a place is within this many miles of the offing.
pub fn Voyage.is_near_land(self, point: Point, miles: F64) -> Bool {
  not @sea.chart.is_clear(Line { from: point, to: point }, @offing + miles, point.narrowing())
}

// Within two offings of an end, a track keeps only the offing that there's room for at that end.
fn Voyage.offing_for(self, track: Line, narrowing: F64) -> F64 {
  var offing = @offing
  for end in [@start, @destination] {
    if end.offing < offing and track.gap_to_point(end.point, narrowing) <= 2.0 * @offing {
      offing = end.offing
    }
  }

  offing
}

// Returns a strength that the wind doesn't pass while the boat goes from one fix to another.
pub fn Voyage.peak_wind(self, from: Fix, to: Fix) -> Strength {
  @sea.wind.peak(@window(from, to, wind_margin))
}

fn Voyage.window(self, from: Fix, to: Fix, margin: F64) -> Window {
  near = Line { from: from.point, to: to.point }.bounds().widened(margin, from.point.narrowing())
  (x, y) = (@sea.wind.field.x, @sea.wind.field.y)
  area = Bounds {
    west: max(near.west, x.first),
    east: min(near.east, x.last()),
    south: max(near.south, y.first),
    north: min(near.north, y.last()),
  }

  Window { start: from.time, end: to.time, area }
}
