import ./src/invented {
  between, forecast, hour_zero, hours, northerly, open_sea, place, sloop, steady, wind_from,
}
import ./tests/calls { arrival, planned }

fn east_by(miles: F64) -> Request { between(place(0.0, 0.0), place(miles, 0.0)) }

test "waiting for the wind to shift is quicker, though leaving now arrives first" {
  // A fresh headwind backs to a moderate northerly between hours 3 and 4.
  shifting = forecast(60, 60, 12, (hour, _, _) => if hour < 4.0 {
    wind_from(90.0, 20.0)
  } else {
    wind_from(0.0, 12.0)
  })

  made = plan(
    open_sea(shifting),
    sloop(),
    east_by(21.0),
    [hour_zero, hours(4.0), hours(11.0)],
    _ => true,
  )
  expect made.passages.map(passage => passage.departure) == [hour_zero, hours(4.0), hours(11.0)]
  expect made.advice == Advice { soonest: 0, quickest: 1, calmest: 1, thriftiest: 0 }
  expect arrival(made.passages[1].outcome).end.time == hours(7.0)
  expect made.passages[2].outcome is :outlasts_forecast(_)
}

test "a passage that outlasts the forecast says so, and goes as far as the forecast does" {
  // Leaving at 7 minutes past leaves a broken hour, and a broken step, at the end.
  :outlasts_forecast(part) =
    planned(northerly(3), east_by(40.0), hour_zero + 420) else panic("it can't arrive")
  expect part.end.time == hours(3.0)
  expect part.miles_to_go.is_near(40.0 - 7.0 * 173.0 / 60.0, 0.01)
}

test "a passage may end in the forecast's last second, but not after it" {
  expect arrival(planned(northerly(2), east_by(14.0))).end.time == hours(2.0)
  expect planned(northerly(2), east_by(14.0), hour_zero + 60) is :outlasts_forecast(_)
}

test "the forecast of current can run out first" {
  sea = Sea.new(steady(wind_from(0.0, 12.0), 9), steady(wind_from(0.0, 0.0), 1), [])
  expect planned(sea, east_by(14.0)) is :outlasts_forecast(part) and part.end.time == hours(1.0)
}

test "a calm outlasts the forecast" {
  calm = open_sea(steady(wind_from(0.0, 0.0), 48))
  expect planned(calm, east_by(14.0)) is :outlasts_forecast(part) and part.miles == 0.0
}

test "a departure outside the forecast gets no route" {
  departure = each(hour_zero - 1, hours(3.0) + 1, Int.min_value(), Int.max_value())
  expect planned(northerly(3), east_by(14.0), departure) is :not_forecast
  expect planned(northerly(3), east_by(14.0), hours(3.0)) is :outlasts_forecast(_)
}

test "a gale that can't be outrun leaves no safe route" {
  rising = open_sea(forecast(60, 60, 6, (hour, _, _) => wind_from(0.0, 15.0 + 5.0 * hour)))
  made = plan(rising, sloop(), east_by(40.0), [hour_zero, hours(2.1)], _ => true)
  expect made.passages[0].outcome is :no_safe_route
  expect made.passages[1].outcome is :too_windy_to_start
  expect made.advice is none
}

test "replanning counts the tack that the boat is on" {
  on_port = arrival(replan(northerly(3), sloop(), east_by(7.0), hours(0.5), :port, _ => true))
  expect on_port.end.time == hours(1.5) and on_port.tacks + on_port.gybes == 0

  turned = arrival(replan(northerly(3), sloop(), east_by(7.0), hours(0.5), :starboard, _ => true))
  expect turned.legs[0].turn is not none and hours(1.5) < turned.end.time <= hours(1.5) + 120
}

test "progress is told each hour of each departure" {
  var told = List<Progress>()
  _ = plan(northerly(9), sloop(), east_by(12.0), [hour_zero, hours(5.0)], progress => {
    told.push(progress)
    true
  })

  told.dedup()
  expect told.map(p => (p.passage, p.time, p.miles_to_go.round()))
    == [(0, hour_zero, 12.0), (0, hours(1.0), 5.0), (1, hours(5.0), 12.0), (1, hours(6.0), 5.0)]
}

test "a cancel stops the whole plan at once" {
  last_time = hours(each(0.0, 1.0, 5.0, 6.0))
  var told = List<Int>()
  expect plan(northerly(9), sloop(), east_by(12.0), [hour_zero, hours(5.0)], progress => {
    told.push(progress.time)
    progress.time < last_time
  }) fails :canceled

  expect told.find(last_time) == told.size - 1
}

test "a bad request is refused, even with no departures" {
  expect plan(northerly(3), sloop(), east_by(61.0), [], _ => true) fails :bad_request(
    :bad_destination(:outside_forecast)
  )
}
