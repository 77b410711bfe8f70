// A route that fails its rehearsal is searched for again, with more care.

import ../passage { Outcome, plan, replan }
import ../src/field { Grid }
import ../src/geo { Vector }
import ../src/invented { between, forecast, hour_zero, hours, open_sea, place, sloop, wind_from }
import ../src/rehearsal
import ../src/request { Request }
import ../src/route
import ../src/sea { Fix, Sea }
import ../src/search
import ../src/surveyor
import ../src/voyage { Voyage }
import ./calls { Call, arrival, planned }

// A narrow sea, where the wind flicks to and fro every 15 seconds. The first search's errors are
// small, but they add up.
fn flicking_wind() -> Sea {
  flicks = forecast(60, 60, 480, (frame, _, _) => wind_from(20.0 + 20.0 * (frame % 2.0), 14.0))
  open_sea(Grid { ..flicks, south: -0.002, north: 0.002, west: -0.002, end: hours(2.0) })
}

fn eastward() -> Request { between(place(0.0, 0.0), place(11.0, 0.0)) }

// Returns a departure's outcome, and the hours that the firmware is told of on the way.
fn watched(sea: Sea, request: Request) -> (Outcome, List<Int>) {
  (outcome, told) = Call { sea, request, is_plan: true }.watched()
  var told_hours = told.map(progress => (progress.time - hour_zero) / 3600)
  told_hours.dedup()
  (outcome, told_hours)
}

test "the second search saves a passage whose first route fails its rehearsal" {
  sea = flicking_wind()
  voyage = Voyage.new(sea, sloop(), eastward())
  start = Fix { time: hour_zero, point: voyage.start }
  ways = surveyor.make_guide(voyage, () => {}) else panic("there's a way")
  orders = search.search(voyage, ways, start, none, (_, _) => {}) else panic("it should arrive")
  first = route.follow(voyage, start, none, orders, () => {})
  expect first.miles_to_go <= 0.1 and not rehearsal.passes(voyage, first, () => {})

  second = arrival(planned(sea, eastward()))
  expect rehearsal.passes(voyage, second, () => {})
    and (second.end.time - first.end.time).abs() < 120
}

test "progress starts over for the second search, under the same departure" {
  var told = List<(Int, Int, F64)>()
  _ = plan(flicking_wind(), sloop(), eastward(), [hour_zero - 1, hour_zero], progress => {
    told.push((progress.passage, progress.time, progress.miles_to_go.round()))
    true
  })

  told.dedup()
  expect told
    == [(1, hour_zero, 11.0), (1, hours(1.0), 5.0), (1, hour_zero, 11.0), (1, hours(1.0), 5.0)]
}

fn hours_in(told: [Int]) -> Int { told.chunks_by(time => time).size }

test "a cancel stops the second search at once" {
  // The hours that are told of are 0 and 1, and then 0 and 1 again.
  (last_hour, is_replan) = each((3, false), (4, true))
  var told = List<Int>()
  if is_replan {
    expect replan(flicking_wind(), sloop(), eastward(), hour_zero, :port, progress => {
      told.push(progress.time)
      hours_in(told) < last_hour
    }) fails :canceled
  } else {
    expect plan(flicking_wind(), sloop(), eastward(), [hour_zero, hour_zero], progress => {
      told.push(progress.time)
      hours_in(told) < last_hour
    }) fails :canceled
  }

  expect hours_in(told) == last_hour and hours_in(told[..told.size - 1]) == last_hour - 1
}

test "the second search still pays for the tack that the boat is on" {
  var searches = 0
  outcome = replan(flicking_wind(), sloop(), eastward(), hour_zero, :starboard, progress => {
    if progress.time == hour_zero { searches += 1 }
    true
  })

  expect searches == 2 and outcome is :arrives(found) and found.legs[0].turn is not none
}

test "a route that fails twice is withheld, and there's no third search" {
  // The air moves with the water, so the boat can only drift. It's just where the stream divides.
  stream = forecast(6, 1, 2, (hour, _, north) => Vector {
    east: 1.0,
    north: 6.0 * north.clamp(-1.0, 1.0) + 0.001 * (hour - 0.3),
  })

  (outcome, told) = watched(Sea.new(stream, stream, []), between(place(0.0, 0.0), place(5.0, 0.0)))
  expect outcome is :no_safe_route and told == [0, 1, 2, 0, 1, 2]
}
