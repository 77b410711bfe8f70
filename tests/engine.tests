// Short passages with an engine. Longer ones, whose headings are steered, are in
// hosts/c/motoring.c.

import ../passage { plan }
import ../src/engine { Engine }
import ../src/field { Grid }
import ../src/invented {
  between, diesel, forecast, hour_zero, hours, island, open_sea, place, sloop, steady, wind_from,
}
import ../src/request { Request }
import ../src/sea { Sea }
import ./calls { Call, planned, route_of }

fn east_by(miles: F64, given: Engine?) -> Request {
  Request { ..between(place(0.0, 0.0), place(miles, 0.0)), engine: given }
}

fn calm(last_hour: Int) -> Sea { open_sea(steady(wind_from(0.0, 0.0), last_hour)) }

fn with_seconds(fuel_seconds: Int) -> Engine { Engine { ..diesel(0.0), fuel_seconds } }

test "each departure has all of the fuel, and may use the last second of it" {
  made =
    plan(calm(3), sloop(), east_by(2.5, with_seconds(1500)), [hour_zero, hours(1.0)], _ => true)
  expect made.passages.all(
    passage => passage.outcome is :arrives(found) and found.engine_seconds > 1400
  )
}

test "under ten minutes of fuel is only used to end the route" {
  expect planned(calm(1), east_by(0.5, with_seconds(300))) is :arrives(_)
  expect planned(calm(1), east_by(3.0, with_seconds(599))) is :outlasts_forecast(part)
    and part.legs.all(leg => leg.helm is not :motor(_) or leg.to == part.end)

  enough = each(600, 900)
  expect planned(calm(1), east_by(3.0, with_seconds(enough))) is :outlasts_forecast(further)
    and further.engine_seconds == enough
}

test "an engine that's no use leaves the outcome as it is with none" {
  sea = open_sea(steady(wind_from(each(0.0, 90.0), 12.0), each(1, 3)))
  useless =
    each(Engine { ..diesel(0.0), max_wind: 25.0 }, Engine { ..diesel(9.0), max_wind: 11.99 })

  expect planned(sea, east_by(8.0, useless)) == planned(sea, east_by(8.0, none))
}

test "the engine is stopped as the wind passes its limit, and the boat sails on" {
  // A headwind passes 8 knots after 45 minutes.
  rising = forecast(60, 60, 3, (hour, _, _) => wind_from(90.0, min(5.0 + 4.0 * hour, 12.0)))
  found = route_of(planned(open_sea(rising), east_by(7.0, diesel(9.0))))
  expect 2680 <= found.engine_seconds <= 2700 and found.miles_to_go <= 0.1
}

test "an engine gets a boat clear of a gale that it couldn't sail away from" {
  // The gale comes over the calm from the west, as far as the start.
  sea = open_sea(forecast(60, 5, 2, (hour, east, _) => {
    wind_from(0.0, if hour == 2.0 and east <= 0.0 { 300.0 } else { 0.0 })
  }))

  expect planned(sea, east_by(30.0, none)) is :no_safe_route
  expect planned(sea, east_by(30.0, diesel(1.0))) is :outlasts_forecast(_)
}

test "a cancel at any call of either search is the last, and fails the call" {
  set_time_limit(120s)
  short = Grid { ..steady(wind_from(0.0, 0.0), 1), end: hour_zero + 1200 }
  sea = Sea.new(short, none, [island(-0.5, -0.1, -0.4, 0.1)])
  call = Call { sea, request: east_by(each(0.9, 9.0), diesel(1.0)) }
  expect route_of(call.watched().0).engine_seconds > 0
  call.expect_each_cancel_to_stop_it()
}

test "the engine is started between the hours, when the wind falls within its limit" {
  // A headwind falls to 8 knots after 20 minutes.
  falling = forecast(60, 60, 3, (hour, _, _) => wind_from(90.0, max(9.0 - 3.0 * hour, 6.0)))
  found = route_of(planned(open_sea(falling), east_by(each(6.0, 14.0), diesel(9.0))))
  expect found.legs.first_where(leg => leg.helm is :motor(_))?.from.time == hour_zero + 1200
}
