import random
import ./chart { Coast }
import ./field { Grid }
import ./geo { Vector }
import ./invented { between, hour_zero, island, outline, point, sloop, steady, wind_from }
import ./request { Request }
import ./sailing { Step }
import ./sea { Sea }
import ./voyage { Voyage }

fn through(points: [Point]) -> List<Fix> { points.map(at => Fix { time: hour_zero, point: at }) }

// Says whether a straight track may pass a rock that's some miles from a berth with 0.02 miles of
// room.
fn may_pass_rock(
  asked: F64,
  miles: F64,
  abeam: F64,
  runs: Int,
  is_leaving: Bool,
  pilotage: Pilotage = Pilotage {},
) -> Bool {
  coasts = [island(-1.0, -1.0, -0.02, 1.0), outline([(miles, abeam)])]
  land = Chart.new(coasts, -geo.degree, geo.degree)
  var points = List.filled_by(runs + 1, i => point(10.0 * F64(i) / F64(runs), 0.0))
  if not is_leaving { points.reverse() }
  Rule.new(land, asked, points[0], points[runs], pilotage).is_kept(land, through(points), () => {})
}

test "each place on a track is held to its own offing" {
  (runs, is_leaving) = (each(1, 100), each(true, false))
  (asked, miles, needed) = each(
    (1.0, 0.4, 0.01),
    (1.0, 0.502, 0.1),
    (1.0, 1.0, 0.1),
    (1.0, 2.002, 1.0),
    (1.0, 6.0, 1.0),
    (0.1, 0.1, 0.01),
    (0.1, 0.202, 0.1),
    (0.2, 0.45, 0.2),
  )

  expect may_pass_rock(asked, miles, needed, runs, is_leaving)
  expect not may_pass_rock(asked, miles, needed - 0.001, runs, is_leaving)
}

test "pilotage eases a place to 0.1 miles, if it's within that end's own distance" {
  (runs, is_leaving) = (each(1, 100), each(true, false))
  (asked, at_berth, at_sea, miles, needed) = each(
    (1.0, 5.0, 0.0, 0.4, 0.01),
    (1.0, 5.0, 0.0, 0.502, 0.1),
    (1.0, 5.0, 0.0, 3.0, 0.1),
    (1.0, 5.0, 0.0, 5.002, 1.0),
    (1.0, 5.0, 0.0, 8.0, 1.0),
    (1.0, 0.2, 0.0, 1.0, 0.1),
    (1.0, 0.0, 5.0, 3.0, 1.0),
    (1.0, 0.0, 5.0, 8.0, 0.1),
    (1.0, 5.0, 5.0, 5.0, 0.1),
    (0.1, 5.0, 0.0, 0.202, 0.1),
    (0.2, 0.0, 10.0, 0.45, 0.1),
    (20.0, 10.0, 0.0, 6.0, 0.1),
  )

  (start, destination) = if is_leaving { (at_berth, at_sea) } else { (at_sea, at_berth) }
  pilotage = Pilotage { start, destination }
  expect may_pass_rock(asked, miles, needed, runs, is_leaving, pilotage)
  expect not may_pass_rock(asked, miles, needed - 0.001, runs, is_leaving, pilotage)
}

test "a boat that keeps a cable is held to that or its room, except in the destination's harbor" {
  // One rock is astern, and one is just beyond the destination. The third is abeam of the track.
  (room, miles, needed) =
    each((0.15, 0.3, 0.1), (0.06, 0.3, 0.06), (0.3, 0.3, 0.1), (0.06, 0.7, 0.1), (0.15, 1.2, 0.01))
  spare = each(0.0, -0.001)
  rocks = [(-room, 0.0), (1.52, 0.0), (miles, needed + spare)].map(at => outline([at]))
  land = Chart.new(rocks, -geo.degree, geo.degree)
  (from, to) = (point(0.0, 0.0), point(1.5, 0.0))
  rule = Rule.new(land, 2.0, from, to).keeping_a_cable(land)
  expect rule.is_kept(land, through([from, to]), () => {}) == (spare == 0.0)
}

test "no run is left out, on either side of a look at the chart" {
  miles = 0.1 * F64(each(31, 32, 63, 64, 96)) + 0.05
  expect not may_pass_rock(0.1, miles, 0.099, 100, true)
}

test "a boat that goes nowhere keeps its offing, even inches from a quay" {
  land = Chart.new([island(-1.0, -1.0, -0.00006, 1.0)], -geo.degree, geo.degree)
  berth = point(0.0, 0.0)
  expect Rule.new(land, each(0.1, 20.0), berth, berth)
    .is_kept(land, through([berth, berth]), () => {})
}

// If the audit were the stricter of the two, it would stop a call that should have had a route.
test "the audit passes a run that comes as near to a breakwater as the search allows" (seed: Int) {
  audit_passes_what_the_search_allows(seed, false)
}

test "it does so at the edge of an end's pilotage too" (seed: Int) {
  audit_passes_what_the_search_allows(seed, true)
}

test "and for a boat that keeps a cable" (seed: Int, is_piloted: Bool) {
  audit_passes_what_the_search_allows(seed, is_piloted, true)
}

fn audit_passes_what_the_search_allows(seed: Int, is_piloted: Bool, keeps_a_cable: Bool = false) {
  var rng = random.new(seed)
  latitude = [0, 50, -62, 82][rng.below(4)]
  asked = [0.1, 0.3, 1.0, 20.0][rng.below(4)]
  start = Point { x: 0, y: latitude * geo.degree }
  pilotage = if is_piloted {
    Pilotage { start: 10.0 * rng.float(), destination: 10.0 * rng.float().powi(4) }
  } else {
    Pilotage {}
  }

  reach = if keeps_a_cable {
    0.3
  } else if is_piloted {
    pilotage.start
  } else {
    [0.5, 2.0 * asked][rng.below(2)]
  }

  from = wandered(edit rng, start, reach)
  (to, rock) = (wandered(edit rng, from, 1.0), wandered(edit rng, start, 0.05))
  destination = wandered(edit rng, start, 3.0 * asked)
  wind = Grid {
    ..steady(wind_from(0.0, 12.0), 1),
    south: F64(latitude - 3),
    north: F64(latitude + 3),
    west: -30.0,
    east: 30.0,
  }

  request = Request { ..between(start.position(), destination.position()), offing: asked, pilotage }
  track = through([from, to])
  step = Step {
    helm: :heave_to,
    tack: none,
    turn: none,
    from: track[0],
    turned: track[0],
    to: track[1],
  }

  (away, lie) = (Vector.toward(360.0 * rng.float()), Vector.toward(360.0 * rng.float()).times(0.3))

  // This closes in on the nearest that the search lets the breakwater be.
  var refused = 0.0, allowed = asked + 3.0
  for _ in 0..24 {
    miles = (refused + allowed) / 2.0
    ends =
      [away.times(miles), away.times(miles).plus(lie)].map(way => shifted(from, way).position())
    sea = Sea.new(wind, none, [Coast { points: [rock.position()] }, Coast { points: ends }])
    usual = Voyage.new(sea, sloop(), request) catch _ { return }
    var rule = Rule.new(sea.chart, asked, start, destination, pilotage)
    if keeps_a_cable { rule = rule.keeping_a_cable(sea.chart) }
    voyage = if keeps_a_cable { usual.taking(:cable) else panic("a rock is near") } else { usual }

    is_kept = rule.is_kept(sea.chart, track, () => {})
    voyage.check(step) catch _ {
      refused = miles
      continue
    }

    expect is_kept
    allowed = miles
  }
}

fn shifted(from: Point, way: Vector) -> Point {
  from.moved(way, from.narrowing()) else panic("it's on the globe")
}

fn wandered(edit rng: random.Rng, from: Point, miles: F64) -> Point {
  shifted(from, Vector.toward(360.0 * rng.float()).times(miles * (0.5 + 0.6 * rng.float())))
}
