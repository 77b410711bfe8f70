import ./invented { between, diesel, forecast, hour_zero, open_sea, place, sloop, wind_from }
import ./request { Request }
import ./route { Order }
import ./sailing { Helm, Tack }
import ./voyage { Voyage }
import ./yacht { Turn }

// The wind is 4 knots, but for a gust of 7 at hour 2.
fn gusty() -> Sea {
  open_sea(forecast(60, 60, 4, (hour, _, _) => wind_from(0.0, if hour == 2.0 { 7.0 } else { 4.0 })))
}

// Each helm is held until some seconds after hour_zero.
fn followed(orders: [(Helm, Int)]) -> Route {
  sea = gusty()
  request = Request { ..between(place(0.0, 0.0), place(30.0, 0.0)), engine: diesel(4.0) }
  voyage = Voyage.new(sea, sloop(), request)
  route.follow(
    voyage,
    Fix { time: hour_zero, point: voyage.start },
    none,
    orders.map(((helm, seconds)) => Order { helm, until: hour_zero + seconds }),
    () => {},
  )
}

fn passes_with(found: Route, fuel: Int, max_wind: u16) -> Bool {
  sea = gusty()
  track = found.track.map(at => Fix {
    time: at.time,
    point: sea.point(at.position) else panic("it's on the globe"),
  })

  passes(found, track, sea, Motor { speed: 6.0, fuel, max_wind })
}

test "all of a route's runs have to fit in its fuel" {
  found = followed([(:motor(90), 700), (:steer(90), 1800), (:motor(80), 2400)])
  expect passes_with(found, 1300, 800) and not passes_with(found, 1299, 800)
  expect not passes_with(Route { ..found, engine_seconds: 700 }, 1300, 800)
}

test "a gust counts in the middle of a motored leg, but not under sail" {
  through = followed([(:motor(90), 3 * 3600)])
  expect passes_with(through, 99_999, 700) and not passes_with(through, 99_999, 699)

  around = followed([(:motor(90), 3600), (:steer(90), 3 * 3600), (:motor(90), 4 * 3600)])
  expect passes_with(around, 99_999, 400)
}

test "a run of under ten minutes has to end the route, and a run may have several headings" {
  var found =
    followed([(:motor(90), 300), (:motor(80), 600), (:steer(90), 1200), (:motor(90), 1201)])
  expect passes_with(found, 601, 800)

  (found.legs[0].helm, found.engine_seconds) = (:heave_to, 301)
  expect not passes_with(found, 601, 800)
}

test "a motored leg may have no tack or turn" {
  var wrong = followed([(:motor(90), 600)])
  if each(true, false) { wrong.legs[0].tack = Tack.port } else { wrong.legs[0].turn = Turn.gybe }
  expect not passes_with(wrong, 600, 800)
}
