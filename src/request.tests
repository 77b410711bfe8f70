import ./engine { Engine }
import ./invented { between, diesel, island, northerly, place, sloop }
import ./voyage { Voyage }
import ./yacht { Boat }

fn eastward() -> Request { between(place(-30.0, 0.0), place(30.0, 0.0)) }

test "a request that makes no sense is refused" {
  (sea, boat, good) = (northerly(2, [island(-5.0, -5.0, 5.0, 5.0)]), sloop(), eastward())
  expect Voyage.new(sea, Boat { ..boat, winds: [] }, good) fails :bad_boat(:bad_winds)
  expect Voyage.new(sea, boat, Request {
    ..good,
    max_wind: each(-1.0, F64.nan()),
  }) fails :bad_wind_limit

  expect Voyage.new(sea, boat, Request {
    ..good,
    offing: each(0.0, 21.0, F64.nan()),
  }) fails :bad_offing
}

fn takes(given: Engine) {
  _ = Voyage.new(northerly(2), sloop(), Request { ..eastward(), engine: given })
}

test "an engine is refused unless each of its figures is in range" {
  good = diesel(10.0)
  expect takes(
    each(
      Engine { ..good, speed: each(0.0, -1.0, 20.001, F64.infinity(), F64.nan()) },
      Engine { ..good, fuel_seconds: -1 },
      Engine { ..good, max_wind: each(-0.001, F64.nan()) },
    )
  ) fails :bad_engine

  takes(Engine { speed: 1e-300, fuel_seconds: 0, max_wind: 0.0 })
  takes(Engine { speed: 20.0, fuel_seconds: Int.max_value(), max_wind: F64.infinity() })
}

test "each end has to be afloat, and inside the forecast" {
  (sea, good) = (northerly(2, [island(-5.0, -5.0, 5.0, 5.0)]), eastward())
  (bad, fault) = each(
    (place(0.0, 0.0), PlaceFault.on_land),
    (place(0.0, 61.0), PlaceFault.outside_forecast),
    (place(F64.nan(), 0.0), PlaceFault.not_a_position),
  )

  expect Voyage.new(sea, sloop(), Request { ..good, from: bad }) fails :bad_start(found)
    and found == fault
  expect Voyage.new(sea, sloop(), Request { ..good, to: bad }) fails :bad_destination(found)
    and found == fault
}
