import random
import ./chart { Coast }
import ./field { Grid }
import ./front { Entrant }
import ./geo { Line, Vector }
import ./invented { between, island, outline, place, point, sloop, steady, wind_from }
import ./pilotage { Pilotage }
import ./request { Request }
import ./sea { Sea }
import ./surveyor { make_guide }

fn breeze() -> Grid { steady(wind_from(0.0, 12.0), 1) }

fn across() -> Request {
  Request { ..between(place(-10.0, 0.0), place(10.0, 0.0)), offing: 1.0 }
}

// Returns the miles by water from a place.
fn measured(sea: Sea, request: Request, east: F64 = -10.0, north: F64 = 0.0) -> F64 {
  voyage = Voyage.new(sea, sloop(), request)
  guide = make_guide(voyage, () => {}) else panic("there's a way")
  guide.miles_from(point(east, north))
}

fn is_about(miles: F64, shortest: F64) -> Bool { shortest - 0.01 <= miles <= 1.03 * shortest }

// Returns the shortest way from 10 miles west of a wall to 10 miles east, a mile off its tip.
fn round_a_tip(north: F64) -> F64 {
  to_tip = Vector { east: 10.0, north }.length()
  2.0 * ((to_tip * to_tip - 1.0).sqrt() + north.atan2(10.0) + (1.0 / to_tip).asin())
}

fn wall(south: F64, north: F64) -> Coast { outline([(0.0, south), (0.0, north)]) }

test "with no land between, the way is the straight line" {
  sea = Sea.new(breeze(), none, [island(-5.0, 1.1, 5.0, 9.0)])
  expect measured(sea, across()) == point(-10.0, 0.0).miles_to(point(10.0, 0.0))
}

test "the way goes round the nearer end of a wall, unless that's outside the forecast" {
  (coasts, is_cut) = ([wall(-20.0, 17.0)], each(false, true))
  wind = if is_cut { Grid { ..breeze(), north: 17.9 / 60.0 } } else { breeze() }
  miles = measured(Sea.new(wind, none, coasts), across())
  expect is_about(miles, round_a_tip(if is_cut { 20.0 } else { 17.0 }))
}

test "a gap is only a short cut if the offing can be kept in it" {
  set_time_limit(120s)
  (gap, piloted) = each((1.9, 0.0), (2.1, 0.0), (0.19, 10.0), (0.26, 10.0))
  sea = Sea.new(breeze(), none, [wall(-70.0, 3.0 - gap), wall(3.0, 30.0)])
  request = Request {
    ..across(),
    to: place(if piloted > 0.0 { 6.0 } else { 10.0 }, 0.0),
    pilotage: Pilotage { destination: piloted },
  }

  miles = measured(sea, request)
  expect if gap == 2.1 or gap == 0.26 { miles < 21.0 } else { miles > 60.0 }
}

test "the tightest gap is still found if it's the only way" {
  sea = Sea.new(breeze(), none, [wall(-70.0, 2.79), wall(3.0, 70.0)])
  request = Request { ..across(), to: place(6.0, 0.0), pilotage: Pilotage { destination: 10.0 } }
  expect measured(sea, request) < 21.0
}

test "a place isn't taken for one just across a breakwater, or at the head of a creek" {
  coasts = [
    wall(-70.0, 20.0),
    outline([(-6.0, 0.15), (0.0, 0.15)]),
    outline([(-6.0, -0.15), (0.0, -0.15)]),
  ]
  voyage = Voyage.new(Sea.new(breeze(), none, coasts), sloop(), Request { ..across(), offing: 0.1 })
  guide = make_guide(voyage, () => {}) else panic("there's a way")
  expect 37.0 < guide.miles_from(point(-0.11, 5.0)) < 39.0
  expect guide.miles_from(point(-0.11, 0.0)) > 49.0
}

test "the way is the same across the join of a forecast that goes round the globe" {
  west = each(0.0, -0.1, -180.0)
  sea = Sea.new(Grid { ..breeze(), west, east: west + 240.0 }, none, [wall(-70.0, 17.0)])
  expect is_about(measured(sea, across()), round_a_tip(17.0))
}

// Tries every line between some places, of which the first is the destination. Returns the miles
// from each.
fn plain_ways(walls: [Line], places: [Point]) -> List<F64> {
  var miles = List.filled(places.size, F64.infinity())
  var waiting = List.filled_by(places.size, i => i)
  miles[0] = 0.0
  while waiting.find_min_by(i => miles[i]) is some(nearest) {
    from = waiting.swap_remove(nearest)
    for to in waiting {
      line = Line { from: places[from], to: places[to] }
      if walls.all(other => other.gap_to(line, 1.0) > 1.0) {
        miles[to] = min(miles[to], miles[from] + line.from.miles_to(line.to))
      }
    }
  }

  miles
}

test "among drawn breakwaters, the way from each place is about as short as a plain search's" {
  set_time_limit(120s)
  var rng = random.new(each(0..12))
  walls = List.filled_by(7, _ => {
    (east, north) = (30.0 * rng.float() - 15.0, 40.0 * rng.float() - 20.0)
    half = Vector.toward(360.0 * rng.float()).times(9.0)
    Line {
      from: point(east - half.east, north - half.north),
      to: point(east + half.east, north + half.north),
    }
  })

  // After the ends come places that a boat may get to, and a ring around the tip of each wall.
  var places: List<Point> = [point(27.0, 0.0), point(-27.0, 0.0)]
  for _ in 0..30 {
    places.push(point(50.0 * rng.float() - 30.0, 30.0 * rng.float() - 15.0))
  }

  for tip in walls.flat_map(line => List.filled_by(2, i => [line.from, line.to][i])) {
    for i in 0..18 {
      way = Vector.toward(20.0 * F64(i)).times(1.017)
      places.push(tip.moved(way, 1.0) else panic("it's on the globe"))
    }
  }

  coasts = walls.map(line => Coast { points: [line.from.position(), line.to.position()] })
  request = Request { ..across(), from: places[1].position(), to: places[0].position() }
  voyage = Voyage.new(Sea.new(breeze(), none, coasts), sloop(), request)
  guide = make_guide(voyage, () => {}) else panic("there's a way round them all")
  for i, shortest in plain_ways(walls, places)[..32] {
    if shortest.is_finite() { expect guide.miles_from(places[i]).is_near(shortest, 1.5) }
  }
}

test "a boat has rounded a mark once it has gone round it, and not by crossing in line with it" {
  // The wall bends, so the line from its tip through the destination comes out on the near side.
  coasts = [outline([(0.0, 20.0), (0.0, -5.0)]), outline([(0.0, -5.0), (70.0, -5.0)])]
  request = Request { ..across(), to: place(5.0, 0.0) }
  voyage = Voyage.new(Sea.new(breeze(), none, coasts), sloop(), request)
  guide = make_guide(voyage, () => {}) else panic("there's a way")
  expect guide.ahead(guide.way_from(point(3.0, 24.0)), point(4.0, 18.0)) is :destination
  expect guide.ahead(guide.way_from(point(-3.0, 19.0)), point(-2.0, 20.0)) is :mark(_)

  beyond = Guide {
    ..guide,
    marks: [
      guide.marks[destination],
      Mark { point: point(0.0, 21.0), miles: 21.6, next: destination },
    ],
  }

  expect beyond.ahead(Way { mark: 1, from: point(-3.0, 19.0) }, point(3.0, 23.0)) is :destination
  expect beyond.ahead(Way { mark: 1, from: point(5.0, -10.0) }, point(10.0, -10.0)) is :mark(_)
}

test "a boat with no known way is never taken for the leader" {
  voyage = Voyage.new(Sea.new(breeze(), none, []), sloop(), across())
  guide = make_guide(voyage, () => {}) else panic("there's a way")
  lost = Entrant {
    point: point(9.0, 0.0),
    handicap: 0.0,
    ahead: guide.ahead(none, point(9.0, 0.0)),
  }

  expect lost.ahead is :unknown and lost.miles_by_water(voyage.destination, 1.0) == F64.infinity()
}
