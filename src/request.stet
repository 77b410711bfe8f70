// What the skipper asks for, and the checks that it has to pass.

import ./engine { Engine }
import ./geo { Point, Position }
import ./pilotage { Pilotage }
import ./sea { Sea }
import ./wind { Strength }
import ./yacht { Boat, BoatFault, Yacht }

pub data Request {
  from: Position,
  to: Position,

  // The most forecast wind that the crew will accept, in knots.
  max_wind: F64,

  // How far to keep from land, from 0.1 to 20 miles. An end of the passage may be nearer than that.
  offing: F64,

  // With none, the boat only sails.
  engine: Engine? = none,

  // How far from each end the route may go close to land, whatever the offing.
  pilotage: Pilotage = Pilotage {},
}

pub type PlaceFault = not_a_position | outside_forecast | on_land

pub type RequestFault =
  | bad_boat(BoatFault)
  | bad_start(PlaceFault)
  | bad_destination(PlaceFault)
  | bad_wind_limit
  | bad_offing
  | bad_engine
  | bad_pilotage

// A helm is never quite on the planned track, so a route that shaved a headland would hit it.
const min_offing = 0.1
const max_offing = 20.0

// The parts of a request that the planner works with in another form.
pub data Checked { yacht: Yacht, max_wind: Strength, start: Point, destination: Point }

// If a request has several faults, the first that's tested here is the one that's given.
pub fn Request.check(self, sea: Sea, boat: Boat) -> Checked fails RequestFault {
  motor = engine.motor_of(@engine) else fail :bad_engine
  yacht = Yacht.new(boat, motor) catch fault { fail RequestFault.bad_boat(fault) }
  max_wind = wind.at_most(@max_wind) else fail :bad_wind_limit
  if not min_offing <= @offing <= max_offing { fail :bad_offing }
  if not @pilotage.is_in_range() { fail :bad_pilotage }

  start = afloat_at(sea, @from) catch fault { fail RequestFault.bad_start(fault) }
  destination = afloat_at(sea, @to) catch fault { fail RequestFault.bad_destination(fault) }
  Checked { yacht, max_wind, start, destination }
}

fn afloat_at(sea: Sea, position: Position) -> Point fails PlaceFault {
  claim if succeeds {
    sea.point(position) == result and not sea.chart.is_inland(result)
  }

  point = sea.point(position) else fail :not_a_position
  if not sea.covers_place(point) { fail :outside_forecast }
  if sea.chart.is_land(point) { fail :on_land }
  point
}
