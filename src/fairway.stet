// The water that the offing leaves a boat, as the search measures it.
//
// The audit in offing.stet states the same rule again, and has to share no code with this.

import ./caution { Caution }
import ./clearance { Piece, all_parts }
import ./geo { Line, Point, Vector }
import ./pilotage { Pilotage }
import ./sea { Fix, Sea }

// A tenth of a mile. Pilotage eases the offing to this, and only a harbor eases it to less.
const cable = 0.1

// An end's harbor is the water within this many miles of it.
const harbor_miles = 0.5

// A step that begins this many miles from an end may pass through its harbor.
const near_an_end = 2.0

// A boat is at sea from half its offing, give or take this many miles, which is about a meter.
const at_sea_slack = 0.0005

// Rounding a place to a Point can put it this many miles nearer to land. A cautious boat is let off
// no more than that, since it could lose as much again at each replan.
const rounding_miles = 0.00005

// A distance from land, at the scale of the latitude that's `lean` miles nearer to the pole.
data Room { miles: F64, lean: F64 }

// The places within some miles of an end. Measured by `narrowing`, none seems nearer than it is.
pub data Zone { middle: Point, miles: F64, narrowing: F64 }

// The miles that a boat keeps from land around an end.
data Kept {
  // Within two offings of the end, this takes the offing's place if it's less.
  nearby: F64,

  // In its harbor, neither end eases the offing to less than this.
  in_harbor: F64 = 0.0,

  // A cautious boat may be only just `nearby` from land. This is that distance, measured finely.
  exactly: [Room; 2]? = none,
}

// An end of the passage. `near` is the water within two offings of it.
data End { point: Point, near: Zone, pilotage: Zone?, kept: Kept }

pub type Fairway {
  sea: read Sea,
  pub readonly offing: F64,
  start: End,
  destination: End,

  // The start's own distance from land, up to two offings.
  start_room: F64,
}

pub fn Fairway.new(
  sea: Sea,
  offing: F64,
  start: Point,
  destination: Point,
  pilotage: Pilotage,
) -> Fairway {
  start_room = sea.chart.sea_room(start, 2.0 * offing)
  destination_room = sea.chart.sea_room(destination, 2.0 * offing)
  Fairway {
    sea,
    offing,
    start: End.new(start, start_room, offing, pilotage.start),
    destination: End.new(destination, destination_room, offing, pilotage.destination),
    start_room,
  }
}

// A boat has to be able to leave a harbor, so there it keeps just half of the room that it has.
fn End.new(point: Point, room: F64, offing: F64, pilotage: F64) -> End {
  End {
    point,
    near: Zone.new(point, 2.0 * offing),
    pilotage: if pilotage > 0.0 { Zone.new(point, pilotage) } else { none },
    kept: Kept { nearby: room / 2.0 },
  }
}

// Its narrowing also serves for the harbor, which may reach further.
fn Zone.new(middle: Point, miles: F64) -> Zone {
  toward_equator = max(0.0, F64(middle.y.abs()) - max(miles / 2.0, harbor_miles) * geo.mile)
  Zone { middle, miles, narrowing: geo.narrowing_at(toward_equator) }
}

// Returns the water that's left to a boat that takes a caution, or none if that's to be skipped.
pub fn Fairway.taking(self, caution: Caution) -> Fairway? {
  if not @calls_for(caution) { return none }

  kept = match caution.keeps {
    :whole_offing => @keeping(@offing)
    :cable => @keeping(cable)
    :eased_offing => @start.kept
  }

  pilotage = if caution.forgoes_pilotage { none } else { @start.pilotage }
  Fairway { ..self, start: End { ..@start, kept, pilotage } }
}

// Only a boat that's at sea holds off, or does without pilotage. Nor is there any point in a
// caution that would change nothing.
fn Fairway.calls_for(self, caution: Caution) -> Bool {
  match caution {
    :holding_off => @is_at_sea() and @start.kept.nearby < @offing
    :cable_unpiloted => @is_eased_below_a_cable() and @may_forgo_pilotage()
    :cable => @is_eased_below_a_cable()
    :unpiloted => @may_forgo_pilotage()
  }
}

fn Fairway.is_at_sea(self) -> Bool { @start_room + at_sea_slack >= @offing / 2.0 }

// Says whether the boat is at sea, and the start's pilotage comes within the offing of some land.
fn Fairway.may_forgo_pilotage(self) -> Bool {
  @start.pilotage is some(zone) and @is_at_sea() and @is_near_land(@start.point, zone.miles)
}

// Says whether either end may ease the offing to less than a cable in the start's harbor.
fn Fairway.is_eased_below_a_cable(self) -> Bool {
  spot = Line { from: @start.point, to: @start.point }
  is_eased_by_destination = @destination.kept.nearby < cable
    and @miles_from(@destination.near, spot, 0.0) <= @destination.near.miles + harbor_miles
    and not @is_clear(spot, harbor_miles + cable)
  @start.kept.nearby < cable or is_eased_by_destination
}

// Returns what's kept around the start by a boat that keeps at least some miles there, or the room
// that it has if that's less.
fn Fairway.keeping(self, miles: F64) -> Kept {
  nearby = max(@start.kept.nearby, min(miles, @start_room))

  // The first measure is the audit's. The second is `is_clear`'s, which keeps a whole offing whole
  // on the globe too.
  exactly = [@room_up_to(nearby, 0.0), @room_up_to(nearby, nearby / 2.0)]
  Kept { nearby, in_harbor: min(cable, @start_room), exactly }
}

fn Fairway.room_up_to(self, miles: F64, lean: F64) -> Room {
  room = @sea.chart.sea_room(@start.point, miles + rounding_miles, lean)
  Room { miles: max(0.0, room - rounding_miles), lean }
}

// Returns the offing at a place that's some miles from the middle of each zone. Near an end, a boat
// keeps only what's kept around that end. Within its pilotage, it need keep no more than a cable.
pub fn Fairway.offing_where(self, miles_from: fn(Zone) -> F64) -> F64 {
  (from_start, from_destination) = (miles_from(@start.near), miles_from(@destination.near))
  eased = min(
    @start.eases(@offing, from_start, miles_from),
    @destination.eases(@offing, from_destination, miles_from),
  )

  least = if from_destination <= harbor_miles {
    @destination.kept.in_harbor
  } else if from_start <= harbor_miles {
    @start.kept.in_harbor
  } else {
    cable
  }

  max(eased, least)
}

// Returns what an end leaves of the offing, at a place that's some miles from it.
fn End.eases(self, offing: F64, miles: F64, miles_from: fn(Zone) -> F64) -> F64 {
  usual = if miles <= @near.miles { min(offing, @kept.nearby) } else { offing }
  if @pilotage is some(zone) and miles_from(zone) <= zone.miles { min(usual, cable) } else { usual }
}

// Says whether each place on a track keeps its own offing, and at least `least` miles from land.
pub fn Fairway.keeps_offing(self, track: Line, least: F64) -> Bool {
  if @is_clear(track, max(@offing, least)) { return true }

  // The offing only changes where the track crosses a circle around an end, so it's cut there.
  var cuts = List<F64>()
  @add_cuts(edit cuts, track, @start)
  @add_cuts(edit cuts, track, @destination)
  if cuts.is_empty() { return false }
  cuts.extend([0.0, 1.0])
  cuts.sort_by(share => share)
  cuts.dedup()
  every i in 1..cuts.size {
    part = Line { from: track.part_way(cuts[i - 1]), to: track.part_way(cuts[i]) }
    middle = (cuts[i - 1] + cuts[i]) / 2.0
    miles = max(@offing_where(zone => @miles_from(zone, track, middle)), least)
    @is_clear(part, miles)
      or (@start.kept.exactly is some(rooms)
        and miles <= @start.kept.nearby
        and @miles_from(@start.near, track, middle) <= @start.near.miles
        and rooms.all(room => @keeps_room(Piece { line: part }, room)))
  }
}

// Adds the shares of a track at which it enters and leaves each circle around an end.
fn Fairway.add_cuts(self, edit cuts: List<F64>, track: Line, end: End) {
  point = @sea.seen_from(track.from, end.point)
  for circle in [some(Zone { ..end.near, miles: harbor_miles }), some(end.near), end.pilotage] {
    zone = circle else continue
    if track.shares_within(zone.miles, point, zone.narrowing) is some((enters, leaves)) {
      cuts.extend([enters, leaves])
    }
  }
}

// A cautious boat may have no room to spare, so the margin in `is_clear` would stop it before it
// began. This measures each place on a piece at its own latitude.
fn Fairway.keeps_room(self, piece: Piece, room: Room) -> Bool {
  decreases piece.last - piece.first

  part = Line {
    from: piece.line.part_way(F64(piece.first) / F64(all_parts)),
    to: piece.line.part_way(F64(piece.last) / F64(all_parts)),
  }

  area = part.bounds()
  (low, high) = (area.least_latitude(), max(area.south.abs(), area.north.abs()))
  lean = room.lean * geo.mile
  if @sea.chart.is_clear(part, room.miles, geo.narrowing_at(F64(high) + lean)) { return true }
  if not @sea.chart.is_clear(part, room.miles, geo.narrowing_at(F64(low) + lean)) { return false }

  if high - low <= 1 or piece.last - piece.first <= 1 { return true }
  middle = (piece.first + piece.last) / 2
  @keeps_room(Piece { ..piece, last: middle }, room)
    and @keeps_room(Piece { ..piece, first: middle }, room)
}

// The place isn't rounded to a Point, which could move it into a circle that the track just misses.
fn Fairway.miles_from(self, zone: Zone, track: Line, share: F64) -> F64 {
  sailed = track.from.offset_to(track.to, zone.narrowing).times(share)
  point = @sea.seen_from(track.from, zone.middle)
  point.offset_to(track.from, zone.narrowing).plus(sailed).length()
}

// Measures as if the land were on the side toward the pole, so that it never seems further off
// than it is.
fn Fairway.is_clear(self, track: Line, miles: F64) -> Bool {
  toward_pole = F64(max(track.from.y.abs(), track.to.y.abs())) + miles / 2.0 * geo.mile
  @sea.chart.is_clear(track, miles, geo.narrowing_at(toward_pole))
}

// Says whether a track is more than some miles outside the whole offing.
pub fn Fairway.has_room(self, track: Line, miles: F64) -> Bool { @is_clear(track, @offing + miles) }

// Says whether a place is within this many miles of the offing.
pub fn Fairway.is_near_land(self, point: Point, miles: F64) -> Bool {
  not @has_room(Line { from: point, to: point }, miles)
}

// Says whether the offing is within some miles of a place on two opposite sides.
pub fn Fairway.is_hemmed_in(self, point: Point, miles: F64) -> Bool {
  [0.0, 45.0, 90.0, 135.0].any(bearing => [miles, -miles].all(reach => {
    to = point.moved(Vector.toward(bearing).times(reach), point.narrowing())
      else panic("a forecast is far from the poles")
    not @keeps_offing(Line { from: point, to }, 0.0)
  }))
}

// Says whether the straight way between two places keeps the offing, however long it is.
pub fn Fairway.is_in_sight(self, from: Point, to: Point) -> Bool {
  (here, there) = (@sea.chart.own_point(from), @sea.chart.own_point(to))
  way = Line { from: here, to: @sea.seen_from(here, there) }

  // The chart only reaches a little past a join, so a way across one is tried from both ends.
  @keeps_offing(way, 0.0)
    and (way.to == there
      or @keeps_offing(Line { from: there, to: @sea.seen_from(there, here) }, 0.0))
}

// A run needs room for its bend, so beside a quay the runs have to be straighter. Returns how many
// miles one may bend by, if it could bend by `most` in open water.
pub fn Fairway.bend_allowed(self, from: Fix, most: F64) -> F64 {
  @destination.bend_allowed(from, @start.bend_allowed(from, most))
}

fn End.bend_allowed(self, from: Fix, most: F64) -> F64 {
  bend = max(@kept.nearby, from.doubt) / 4.0
  if bend < most and @point.miles_to(from.point) < near_an_end { bend } else { most }
}
