// Compares the search with a plain one, in random seas. The plain search has no sectors, estimates
// or handicaps. It sails every heading from every boat, and keeps one boat in each square of sea.

import random
import ../src/geo { Vector }
import ../src/invented { between, forecast, hour_zero, hours, island, place, sloop, wind_from }
import ../src/sailing { Helm, Tack }
import ../src/sea { Fix, Sea }
import ../src/voyage { Voyage }
import ./calls { planned }

const last_hour = 7

data Dinghy { fix: Fix, tack: Tack? }

// How long each helm is held, and how wide a square is. A slow boat has to be able to leave its
// square in that time.
table Grain | hours: Int | square_miles: Int {
  fine      | 1          | 3
  coarse    | 3          | 5
}

fn hold(voyage: Voyage, from: Dinghy, helm: Helm, grain: Grain) -> Dinghy? {
  var boat = from
  for _ in 0..6 * grain.hours {
    step = voyage.sail(boat.fix, boat.tack, helm, 600) catch _ { return none }
    boat = Dinghy { fix: step.to, tack: step.tack }
  }

  boat
}

fn miles_left(voyage: Voyage, boat: Dinghy) -> F64 { boat.fix.point.miles_to(voyage.destination) }

// Returns how near to the destination a boat can be when the forecast ends. A boat is given up once
// it's more than `patience` miles behind the leader.
fn plain_search(voyage: Voyage, grain: Grain, patience: F64 = F64.infinity()) -> F64? {
  square_side = grain.square_miles * geo.degree / 60
  helms = List.filled_by(25, i => if i < 24 { Helm.steer(i * 15) } else { Helm.heave_to })
  var fleet: List<Dinghy> = [
    Dinghy { fix: Fix { time: hour_zero, point: voyage.start }, tack: none },
  ]
  for _ in 0..(voyage.sea.forecast_end() - hour_zero) / (3600 * grain.hours) {
    var squares = Map<(Int, Int), Dinghy>()
    for from in fleet {
      for boat in helms.filter_map(helm => hold(voyage, from, helm, grain)) {
        square = (boat.fix.point.x.floor_div(square_side), boat.fix.point.y.floor_div(square_side))
        edit kept = squares.get_or_insert(square, boat)
        if miles_left(voyage, boat) < miles_left(voyage, kept) { kept = boat }
      }
    }

    fleet = squares.values()
    lead = try least_left(voyage, fleet)
    fleet.retain(boat => miles_left(voyage, boat) <= lead + patience)
  }

  least_left(voyage, fleet)
}

fn least_left(voyage: Voyage, fleet: [Dinghy]) -> F64? {
  miles_left(voyage, try fleet.min_by(boat => miles_left(voyage, boat)))
}

// Shifting winds of 3 to 29 knots, a tide, and three islands.
fn random_sea(seed: Int) -> Sea {
  var rng = random.new(seed)
  phase = List.filled_by(4, _ => rng.float() * 6.28)
  wind = forecast(60, 10, last_hour, (hour, east, north) => {
    bearing = phase[0].to_degrees() + 40.0 * (east / 30.0 + hour / 4.0 + phase[1]).sin()
    wind_from(bearing, 16.0 + 13.0 * (north / 15.0 - hour / 5.0 + phase[2]).sin())
  })

  tide = forecast(
    60,
    60,
    last_hour,
    (hour, _, _) => Vector.toward(70.0).times(2.0 * (hour / 2.0 + phase[3]).sin()),
  )
  islands = List.filled_by(3, _ => {
    (west, south) = (rng.float() * 30.0 - 35.0, rng.float() * 30.0 - 20.0)
    island(west, south, west + 3.0, south + 10.0)
  })

  Sea.new(wind, tide, islands)
}

test "the search gets as far as a plain one" {
  set_time_limit(120s)
  sea = random_sea(each(0..12))
  request = between(place(-40.0, 0.0), place(55.0, 0.0))
  outcome = planned(sea, request)
  if plain_search(Voyage.new(sea, sloop(), request), :fine) is some(miles) {
    expect outcome is :outlasts_forecast(part)
      and part.end.time == hours(F64(last_hour))
      and part.miles_to_go <= miles + 0.5
  }
}

// Today's light wind dies after 18 hours. Tomorrow's blows only in a winding band, which is 35 to
// 45 miles to one side of the straight way.
fn two_day_sea(seed: Int) -> Sea {
  var rng = random.new(seed)
  (today, tomorrow, phase) =
    (210.0 + rng.float() * 120.0, 180.0 + rng.float() * 180.0, rng.float() * 6.28)
  aside = (35.0 + 10.0 * rng.float()) * if seed % 2 == 0 { 1.0 } else { -1.0 }
  wind = forecast(120, 10, 36, (hour, east, north) => {
    if hour <= 18.0 {
      return wind_from(today + 30.0 * (hour / 5.0 + phase).sin(), 5.0)
    }

    is_in_band = (north - aside - 8.0 * (east / 40.0 + phase).sin()).abs() <= 12.0
    wind_from(tomorrow, if is_in_band { 18.0 } else { 0.5 })
  })

  Sea.new(wind, none, [island(-20.0, aside - 4.0, -15.0, aside + 4.0)])
}

test "over a day and a half, the search finds tomorrow's wind as well as a plain one" {
  set_time_limit(120s)
  sea = two_day_sea(each(0..4))
  request = between(place(-115.0, 0.0), place(115.0, 0.0))
  voyage = Voyage.new(sea, sloop(), request)
  miles = plain_search(voyage, :coarse) else panic("there's no gale")
  outcome = planned(sea, request)
  expect outcome is :outlasts_forecast(part) and part.miles_to_go <= miles + 0.5

  // The detour matters here: a search that gives up on slow boats misses it.
  expect plain_search(voyage, :coarse, patience: 1.0) is some(hasty) and hasty > miles + 20.0
}
