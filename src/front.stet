// Prunes the boats that could be somewhere at one time down to the few that are worth sailing on.
//
// No boat is dropped for being far from the destination, or slow so far. It's only ever dropped in
// favor of a neighbor, so the front stays alive on every side, and a detour is still there when
// tomorrow's wind arrives. A boat is kept if it wins any of these contests:
//
// - It's the furthest from the start in its narrow sector. These boats make the classic isochrone.
// - It's the nearest to the destination in its sector around that. These grow denser as they close
//   in, just where the first kind have spread thin.
// - It's the furthest toward a corner of its patch of sea. These cover the water behind the front,
//   where a boat may be waiting out a gale or working around a headland.

import ./geo { Point, Vector }

// How many sectors go around each end, and how many patches the fleet's area is cut into each way.
pub table Detail | sectors: Size | patches_across: Size {
  coarse         | 60            | 4
  fine           | 360           | 10
}

const corners = [
  Vector.toward(45.0),
  Vector.toward(135.0),
  Vector.toward(225.0),
  Vector.toward(315.0),
]

// The handicap is in miles, and is taken off the boat's score in every contest.
pub data Entrant { point: Point, handicap: F64 }

// A set of contests, each of which remembers its best score so far.
type Contests { winners: List<Winner?> }
data Winner { entrant: Int, score: F64 }

fn Contests.new(count: Size) -> Contests { Contests { winners: List.filled(count, none) } }

fn Contests.enter(edit self, contest: Int, entrant: Int, score: F64) {
  if @winners[contest] is some(winner) and winner.score >= score { return }
  @winners[contest] = Winner { entrant, score }
}

// Returns the indexes of the entrants to keep.
pub fn prune(entrants: [Entrant], start: Point, destination: Point, detail: Detail) -> Set<Int> {
  (sectors, patches_across) = (detail.sectors, detail.patches_across)
  first = entrants.first() else return Set()
  var bounds = first.point.bounds()
  for entrant in entrants { bounds = bounds.joined(entrant.point.bounds()) }

  narrowing = geo.narrowing_at(F64(bounds.south + bounds.north) / 2.0)
  patch_width = (bounds.east - bounds.west) / patches_across + 1
  patch_height = (bounds.north - bounds.south) / patches_across + 1
  var outward = Contests(sectors), inward = Contests(sectors)
  var local = Contests(patches_across * patches_across * corners.size)
  for i, entrant in entrants {
    Entrant { point, handicap } = entrant
    made = start.offset_to(point, narrowing)
    left = destination.offset_to(point, narrowing)
    outward.enter(sector(made, sectors), i, made.length() - handicap)
    inward.enter(sector(left, sectors), i, -left.length() - handicap)

    row = (point.y - bounds.south) / patch_height
    patch = row * patches_across + (point.x - bounds.west) / patch_width
    for k, corner in corners {
      local.enter(patch * corners.size + k, i, made.dot(corner) - handicap)
    }
  }

  winners = outward.winners + inward.winners + local.winners
  Set.of(winners.filter_map(winner => winner?.entrant))
}

fn sector(offset: Vector, sectors: Int) -> Int {
  nearest = (offset.bearing() / 360.0 * F64(sectors)).round().to_int()
  (nearest else panic("an offset is finite")).floor_mod(sectors)
}
