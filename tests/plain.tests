// Compares the search with a plain one, in random seas. The plain search has no sectors, estimates
// or handicaps. It sails every heading from every boat, and keeps one boat in each square of sea.

import random
import ../passage { plan }
import ../src/geo { Vector }
import ../src/invented { between, forecast, hours, island, midnight, place, sloop, wind_from }
import ../src/sailing { Helm, Tack }
import ../src/sea { Fix, Sea }
import ../src/voyage { Voyage }

const last_hour = 7
const square_side = geo.degree / 20

data Dinghy { fix: Fix, tack: Tack? }

fn sail_an_hour(voyage: Voyage, from: Dinghy, helm: Helm) -> Dinghy? {
  var boat = from
  for _ in 0..6 {
    step = voyage.sail(boat.fix, boat.tack, helm, 600) catch _ { return none }
    boat = Dinghy { fix: step.to, tack: step.tack }
  }

  boat
}

fn miles_left(voyage: Voyage, boat: Dinghy) -> F64 {
  boat.fix.point.miles_to(voyage.destination.point)
}

// Returns how near to the destination a boat can be when the forecast ends.
fn plain_search(voyage: Voyage) -> F64? {
  helms = List.filled_by(25, i => if i < 24 { Helm.steer(i * 15) } else { Helm.heave_to })
  var fleet: List<Dinghy> = [
    Dinghy { fix: Fix { time: midnight, point: voyage.start.point }, tack: none },
  ]
  for _ in 0..last_hour {
    var squares = Map<(Int, Int), Dinghy>()
    for from in fleet {
      for boat in helms.filter_map(helm => sail_an_hour(voyage, from, helm)) {
        square = (boat.fix.point.x.floor_div(square_side), boat.fix.point.y.floor_div(square_side))
        edit kept = squares.get_or_insert(square, boat)
        if miles_left(voyage, boat) < miles_left(voyage, kept) { kept = boat }
      }
    }

    fleet = squares.values()
  }

  miles_left(voyage, try fleet.min_by(boat => miles_left(voyage, boat)))
}

// Shifting winds of 3 to 29 knots, a tide, and three islands.
fn random_sea(seed: Int) -> Sea {
  var rng = random.new(seed)
  phase = List.filled_by(4, _ => rng.float() * 6.28)
  wind = forecast(60, 10, last_hour, (hour, east, north) => {
    bearing = phase[0].to_degrees() + 40.0 * (east / 30.0 + hour / 4.0 + phase[1]).sin()
    wind_from(bearing, 16.0 + 13.0 * (north / 15.0 - hour / 5.0 + phase[2]).sin())
  })

  tide = forecast(
    60,
    60,
    last_hour,
    (hour, _, _) => Vector.toward(70.0).times(2.0 * (hour / 2.0 + phase[3]).sin()),
  )
  islands = List.filled_by(3, _ => {
    (west, south) = (rng.float() * 30.0 - 35.0, rng.float() * 30.0 - 20.0)
    island(west, south, west + 3.0, south + 10.0)
  })

  Sea.new(wind, tide, islands)
}

test "the search gets as far as a plain one" {
  set_time_limit(120s)
  sea = random_sea(each(0..12))
  request = between(place(-40.0, 0.0), place(55.0, 0.0))
  outcome = plan(sea, sloop(), request, [midnight], _ => true).passages[0].outcome
  if plain_search(Voyage.new(sea, sloop(), request)) is some(miles) {
    expect outcome is :outlasts_forecast(part)
      and part.end.time == hours(F64(last_hour))
      and part.miles_to_go <= miles + 0.5
  }
}
