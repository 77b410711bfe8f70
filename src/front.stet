// Prunes the boats that could be somewhere at one time down to the few that are worth sailing on.
//
// No boat is dropped for being far from the destination, or slow so far. It's only ever dropped in
// favor of a neighbor, so the front stays alive on every side, and a detour is still there when
// tomorrow's wind arrives. A boat is kept if it wins any of these contests:
//
// - It's the furthest from the start in its narrow sector. These boats make the classic isochrone.
// - It has no land in its way, and is the nearest to the destination in its sector around that.
//   These grow denser as they close in, just where the first kind have spread thin.
// - It's the nearest by water in its sector around the mark that it has to round next (guide.stet).
//   These carry on where the way leads back toward the start, or away from both ends.
// - It's the furthest toward a corner of its patch of sea. These cover the water behind the front,
//   where a boat may be waiting out a gale or working around a headland.
//
// If the boats have fuel, each contest has several winners, with more of it and less (ladder.stet).

import math { tau }
import ./geo { Bounds, Point, Vector }
import ./guide { Ahead }
import ./ladder { Ladder, Rung }

// How many sectors go around each end, and how many patches the fleet's area is cut into each way.
// Where each contest has several winners, there are fewer contests.
pub table Detail | sectors: Size | patches_across: Size | winners: Size {
  coarse         | 60            | 4                    | 1
  fine           | 360           | 10                   | 1
  coarse_by_fuel | 36            | 3                    | 3
  fine_by_fuel   | 160           | 4                    | 5
}

const corners = [
  Vector.toward(45.0),
  Vector.toward(135.0),
  Vector.toward(225.0),
  Vector.toward(315.0),
]

// A boat that's close to land is slow to sail on, and marks are. So around a mark, sectors are
// joined until they're this many miles wide, or are an eighth of the circle.
const lane_miles = 0.5

// Nor does a boat enter those once it's this many miles behind the leader by water, and this share
// of the leader's way. Otherwise a crowd would be left at every mark.
const lag_miles = 3.0
const lag_share = 0.1

// The handicap is in miles, and is taken off the boat's score in every contest. The fuel is in
// the miles that it would take the boat in a calm.
pub data Entrant { point: Point, handicap: F64, fuel: F64 = 0.0, ahead: Ahead = :destination }

// A boat with no known way is behind every boat that has one.
pub fn Entrant.miles_by_water(self, destination: Point, narrowing: F64) -> F64 {
  match @ahead {
    :destination => destination.offset_to(@point, narrowing).length()
    :mark(mark) => mark.point.offset_to(@point, narrowing).length() + mark.miles
    :unknown => F64.infinity()
  }
}

// A set of contests, each of which remembers its best score so far.
type Contests { winners: List<Winner?> }
data Winner { entrant: Int, score: F64 }

fn Contests.new(count: Size) -> Contests { Contests { winners: List.filled(count, none) } }

fn Contests.enter(edit self, contest: Int, entrant: Int, score: F64) {
  if @winners[contest] is some(winner) and winner.score >= score { return }
  @winners[contest] = Winner { entrant, score }
}

// Returns the indexes of the entrants to keep.
pub fn prune(entrants: [Entrant], start: Point, destination: Point, detail: Detail) -> Set<Int> {
  arena = Arena.new(entrants, start, destination, detail) else return Set()
  if detail.winners > 1 { return prune_by_fuel(arena, entrants) }

  var contests = Contests(arena.contests())
  for i, entrant in entrants {
    arena.score(entrant, (contest, score) => contests.enter(contest, i, score))
  }

  Set.of(contests.winners.filter_map(winner => winner?.entrant))
}

fn prune_by_fuel(arena: Arena, entrants: [Entrant]) -> Set<Int> {
  var ladders = List.filled(arena.contests(), Ladder())
  var order = List.filled_by(entrants.size, i => i)
  order.sort_by(i => -entrants[i].fuel)
  for i in order {
    fuel = entrants[i].fuel
    arena.score(entrants[i], (contest, score) => {
      ladders[contest].enter(Rung { entrant: i, score, fuel })
    })
  }

  Set.of(ladders.flat_map(ladder => ladder.winners(arena.detail.winners)))
}

// The sectors and patches that a fleet's contests are held in.
data Arena {
  start: Point,
  destination: Point,
  detail: Detail,
  bounds: Bounds,
  narrowing: F64,
  patch_width: Int,
  patch_height: Int,
  furthest_by_water: F64,
}

// Returns none if there are no entrants.
fn Arena.new(entrants: [Entrant], start: Point, destination: Point, detail: Detail) -> Arena? {
  var bounds = (try entrants.first()).point.bounds()
  for entrant in entrants { bounds = bounds.joined(entrant.point.bounds()) }

  narrowing = geo.narrowing_at(F64(bounds.south + bounds.north) / 2.0)
  var lead = F64.infinity()
  for entrant in entrants {
    lead = min(lead, entrant.miles_by_water(destination, narrowing))
  }

  Arena {
    start,
    destination,
    detail,
    bounds,
    narrowing,
    patch_width: (bounds.east - bounds.west) / detail.patches_across + 1,
    patch_height: (bounds.north - bounds.south) / detail.patches_across + 1,
    furthest_by_water: lead + lag_miles + lag_share * lead,
  }
}

fn Arena.contests(self) -> Size {
  3 * @detail.sectors + @detail.patches_across * @detail.patches_across * corners.size
}

// Calls `enter` with each contest that the entrant is in, and its score there.
inline fn Arena.score(self, entrant: Entrant, enter: fn(Int, F64)) {
  Entrant { point, handicap, .. } = entrant
  sectors = @detail.sectors
  made = @start.offset_to(point, @narrowing)
  enter(sector(made, sectors), made.length() - handicap)

  left = entrant.miles_by_water(@destination, @narrowing)
  match entrant.ahead {
    :destination =>
      enter(sectors + sector(@destination.offset_to(point, @narrowing), sectors), -left - handicap)
    _ if not left <= @furthest_by_water => {}
    :mark(mark) =>
      enter(2 * sectors + lane(mark.point.offset_to(point, @narrowing), sectors), -left - handicap)
    // It only comes to this if no boat has a known way. They tie, so the first is kept.
    :unknown => enter(2 * sectors, -left)
  }

  row = (point.y - @bounds.south) / @patch_height
  patch = row * @detail.patches_across + (point.x - @bounds.west) / @patch_width
  for k, corner in corners {
    enter(3 * sectors + patch * corners.size + k, made.dot(corner) - handicap)
  }
}

fn lane(offset: Vector, sectors: Int) -> Int {
  width = tau * offset.length() / F64(sectors)
  joined = (lane_miles / width).ceil().to_int_clamped(1, sectors / 8)
  sector(offset, sectors) / joined * joined
}

fn sector(offset: Vector, sectors: Int) -> Int {
  nearest = (offset.bearing() / 360.0 * F64(sectors)).round().to_int()
  (nearest else panic("an offset is finite")).floor_mod(sectors)
}
