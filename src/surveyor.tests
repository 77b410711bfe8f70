import ./chart { Coast }
import ./field { Grid }
import ./invented { between, island, outline, place, sloop, steady, wind_from }
import ./pilotage { Pilotage }
import ./request { Request }
import ./sea { Sea }
import ./voyage { Voyage }

fn breeze() -> Grid { steady(wind_from(0.0, 12.0), 1) }

fn shuts(sea: Sea, request: Request) -> Bool {
  make_guide(Voyage.new(sea, sloop(), request), () => {}) is none
}

fn across() -> Request { between(place(-10.0, 0.0), place(10.0, 0.0)) }

fn wall(east: F64) -> Coast { outline([(east, -70.0), (east, 70.0)]) }

test "there's no guide where there's no way" {
  expect shuts(Sea.new(breeze(), none, [wall(0.0)]), Request { ..across(), offing: 1.0 })
}

test "a way round the land has to be inside both forecasts" {
  (spare, coasts) = (each(0.001, -0.01), [outline([(0.0, -70.0), (0.0, 20.0)])])
  cut = Grid { ..breeze(), north: (20.5 + spare) / 60.0 }
  sea = if each(true, false) { Sea.new(cut, none, coasts) } else { Sea.new(breeze(), cut, coasts) }
  expect shuts(sea, across()) == (spare < 0.0)
}

test "a gap in the current's grid shuts a way, unless it leads round the globe" {
  current = Grid { ..breeze(), west: 0.1, east: 359.9 }
  expect shuts(Sea.new(breeze(), current, []), across())

  west = each(0.0, -180.0, -0.15)
  expect not shuts(Sea.new(Grid { ..breeze(), west, east: west + 240.0 }, current, []), across())
}

test "it takes two walls to shut a sea that goes round the globe" {
  west = each(0.0, -0.1, 90.0, -360.0)
  globe = Grid { ..breeze(), west, east: west + 240.0 }
  expect not shuts(Sea.new(globe, none, [wall(0.0)]), across())
  expect shuts(Sea.new(globe, none, [wall(0.0), wall(each(-20.0, 6000.0))]), across())
}

test "there's no way overland, even between berths that are inches from their quays" {
  sea = Sea.new(breeze(), none, [island(-0.1, -70.0, 0.1, 70.0)])
  berth = place(-0.10006, 0.0)
  expect shuts(sea, between(berth, place(0.10006, 0.0)))
  expect not shuts(sea, between(berth, place(-0.10006, 30.0)))
}

test "a boat can't arrive across a breakwater, but it can through a slit in one" {
  request = between(place(-10.0, 0.0), place(0.05, 0.0))
  expect shuts(Sea.new(breeze(), none, [wall(0.0)]), request)

  slit = [outline([(0.0, -70.0), (0.0, -0.002)]), outline([(0.0, 0.002), (0.0, 70.0)])]
  expect not shuts(Sea.new(breeze(), none, slit), request)
}

test "a gap under 0.2 miles is only open within half a mile of an end" {
  (miles, gap) = (each(0.3, 0.7), each(0.19, 0.201))
  coasts = [
    outline([(miles, -70.0), (miles, -gap / 2.0)]),
    outline([(miles, gap / 2.0), (miles, 70.0)]),
    outline([(-0.02, 0.0)]),
  ]

  request = Request { ..between(place(0.0, 0.0), place(30.0, 0.0)), offing: 2.0 }
  expect shuts(Sea.new(breeze(), none, coasts), request) == (miles > 0.5 and gap < 0.2)
}

test "pilotage opens a gap of 0.2 miles, if it reaches to where the whole offing can be kept" {
  // Straight out from the gap, the offing can be kept from 4 miles on.
  (miles, gap, is_leaving) = (each(3.95, 4.0, 10.0), each(0.19, 0.201), each(true, false))
  coasts = [outline([(3.0, -70.0), (3.0, -gap / 2.0)]), outline([(3.0, gap / 2.0), (3.0, 70.0)])]
  (berth, offshore) = (place(0.0, 0.0), place(30.0, 0.0))
  request = if is_leaving {
    Request { ..between(berth, offshore), offing: 1.0, pilotage: Pilotage { start: miles } }
  } else {
    Request { ..between(offshore, berth), offing: 1.0, pilotage: Pilotage { destination: miles } }
  }

  expect shuts(Sea.new(breeze(), none, coasts), request) == (miles < 4.0 or gap < 0.2)
}
