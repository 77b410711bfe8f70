import random
import ./invented { island, outline, point }

fn chart(coasts: [Coast]) -> Chart { Chart.new(coasts, -geo.degree, geo.degree) }

fn ring(corners: [(F64, F64)]) -> Coast {
  Coast { points: corners.map(((latitude, longitude)) => Position { latitude, longitude }) }
}

fn degrees(y: Int, x: Int) -> Point { Point { x: x * geo.degree, y: y * geo.degree } }

test "land is what's on a coast or inside one" {
  land = chart([outline([(0.0, -9.0), (9.0, 0.0), (0.0, 9.0), (-9.0, 0.0)])])
  expect land.is_land(point(0.0, each(0.0, 9.0, -9.0)))

  // The way north from each of these passes exactly through a corner.
  expect not land.is_land(point(each(-9.0, 0.0, 9.0), -20.0))
}

test "where two coasts overlap it's still land" {
  land = chart([island(0.0, 0.0, 10.0, 10.0), island(5.0, 5.0, 15.0, 15.0)])
  expect land.is_land(point(7.0, 7.0))
}

test "an island across 180 degrees is found, however its longitudes are written" {
  east = each(-179.0, 181.0)
  coast = ring([(-1.0, 179.0), (-1.0, east), (1.0, east), (1.0, 179.0)])
  middle = each(180, -180)
  land = Chart.new([coast], (middle - 5) * geo.degree, (middle + 5) * geo.degree)
  expect land.is_land(degrees(0, middle)) and not land.is_land(degrees(0, middle + 2))
  expect not land.is_clear(Line { from: degrees(0, middle - 2), to: degrees(0, middle) }, 0.0, 1.0)
}

test "a sea may begin at any longitude" {
  west = each(-360, 0, 359, 360)
  coast = ring([(-1.0, -10.0), (-1.0, 20.0), (1.0, 20.0), (1.0, -10.0)])
  land = Chart.new([coast], west * geo.degree, (west + 360) * geo.degree)
  expect land.is_land(degrees(0, west + 5)) and not land.is_land(degrees(0, west + 30))
}

test "a coast may circle the South Pole" {
  land = chart([ring([(-70.0, -120.0), (-70.0, 0.0), (-70.0, 120.0)])])
  expect land.is_land(degrees(-71, 0)) and not land.is_land(degrees(-69, 0))
}

test "a breakwater with no width can't be crossed, and a rock is kept clear of" {
  land = chart([outline([(0.0, -5.0), (0.0, 5.0)]), outline([(20.0, 0.4)]), outline([])])
  expect not land.is_clear(Line { from: point(-1.0, 0.0), to: point(1.0, 0.0) }, 0.0, 1.0)

  past_rock = Line { from: point(19.0, 0.0), to: point(21.0, 0.0) }
  expect land.is_clear(past_rock, 0.3, 1.0) and not land.is_clear(past_rock, 0.5, 1.0)
  expect land.sea_room(point(-3.0, 0.0), 9.0).is_near(3.0, 1e-3)
}

test "a point that isn't on the globe is refused" {
  coasts = [island(0.0, 0.0, 1.0, 1.0), ring([(0.0, 0.0), (1.0, 0.0), (91.0, 0.0)])]
  expect chart(coasts) fails BadCoast { coast: 1, point: 2 }
}

test "the index gives the same answer as trying every edge" (seed: Int) {
  var rng = random.new(seed), coasts = List<Coast>()
  for _ in 0..40 {
    (east, north) = (rng.float() * 100.0 - 50.0, rng.float() * 100.0 - 50.0)
    coasts.push(outline(List.filled_by(3, _ => (east + rng.normal() * 4.0, north + rng.normal()))))
  }

  land = chart(coasts)
  expect land.edges.size == 120
  for _ in 0..20 {
    (east, north, offing) = (rng.normal() * 20.0, rng.normal() * 20.0, rng.float() * 3.0)
    track = Line { from: point(east, north), to: point(east + rng.normal(), north + rng.normal()) }
    is_clear = land.edges.all(edge => edge.line.gap_to(track, 0.5) > offing)
    expect land.is_clear(track, offing, 0.5) == is_clear
    if land.sea_room(track.from, 1.0) > 0.0 {
      expect land.encloses(track.from) == land.is_land(track.from)
    }
  }
}
