import ./src/invented {
  between, forecast, hours, midnight, open_sea, place, sloop, steady, wind_from,
}

fn east_by(miles: F64) -> Request { between(place(0.0, 0.0), place(miles, 0.0)) }

fn northerly(last_hour: Int) -> Sea { open_sea(steady(wind_from(0.0, 12.0), last_hour)) }

fn leave(sea: Sea, request: Request, departure: Int) -> Outcome {
  plan(sea, sloop(), request, [departure], _ => true).passages[0].outcome
}

fn Outcome.arrival(self) -> Route {
  :arrives(found) = self else panic("it should arrive")
  found
}

test "waiting for the wind to shift is quicker, though leaving now arrives first" {
  // A fresh headwind backs to a moderate northerly between hours 3 and 4.
  shifting = forecast(60, 60, 12, (hour, _, _) => if hour < 4.0 {
    wind_from(90.0, 20.0)
  } else {
    wind_from(0.0, 12.0)
  })

  made =
    plan(open_sea(shifting), sloop(), east_by(21.0), [midnight, hours(4.0), hours(11.0)], _ => true)
  expect made.passages.map(passage => passage.departure) == [midnight, hours(4.0), hours(11.0)]
  expect made.advice == Advice { soonest: 0, quickest: 1, calmest: 1, thriftiest: 0 }
  expect made.passages[1].outcome.arrival().end.time == hours(7.0)
  expect made.passages[2].outcome is :outlasts_forecast(_)
}

test "a passage that outlasts the forecast says so, and goes as far as the forecast does" {
  // Leaving at 7 minutes past leaves a broken hour, and a broken step, at the end.
  :outlasts_forecast(part) =
    leave(northerly(3), east_by(40.0), midnight + 420) else panic("it can't arrive")
  expect part.end.time == hours(3.0)
  expect part.miles_to_go.is_near(40.0 - 7.0 * 173.0 / 60.0, 0.01)
}

test "a passage may end in the forecast's last second, but not after it" {
  expect leave(northerly(2), east_by(14.0), midnight).arrival().end.time == hours(2.0)
  expect leave(northerly(2), east_by(14.0), midnight + 60) is :outlasts_forecast(_)
}

test "the forecast of current can run out first" {
  sea = Sea.new(steady(wind_from(0.0, 12.0), 9), steady(wind_from(0.0, 0.0), 1), [])
  expect leave(sea, east_by(14.0), midnight) is :outlasts_forecast(part)
    and part.end.time == hours(1.0)
}

test "a calm outlasts the forecast" {
  calm = open_sea(steady(wind_from(0.0, 0.0), 48))
  expect leave(calm, east_by(14.0), midnight) is :outlasts_forecast(part) and part.miles == 0.0
}

test "a departure outside the forecast gets no route" {
  departure = each(midnight - 1, hours(3.0) + 1, Int.min_value(), Int.max_value())
  expect leave(northerly(3), east_by(14.0), departure) is :not_forecast
  expect leave(northerly(3), east_by(14.0), hours(3.0)) is :outlasts_forecast(_)
}

test "a gale that can't be outrun leaves no safe route" {
  rising = open_sea(forecast(60, 60, 6, (hour, _, _) => wind_from(0.0, 15.0 + 5.0 * hour)))
  made = plan(rising, sloop(), east_by(40.0), [midnight, hours(2.1)], _ => true)
  expect made.passages[0].outcome is :no_safe_route
  expect made.passages[1].outcome is :too_windy_to_start
  expect made.advice is none
}

test "replanning counts the tack that the boat is on" {
  on_port = replan(northerly(3), sloop(), east_by(7.0), hours(0.5), :port, _ => true).arrival()
  expect on_port.end.time == hours(1.5) and on_port.tacks + on_port.gybes == 0

  turned = replan(northerly(3), sloop(), east_by(7.0), hours(0.5), :starboard, _ => true).arrival()
  expect turned.legs[0].turn is not none and hours(1.5) < turned.end.time <= hours(1.5) + 120
}

test "progress is told each hour of each departure" {
  var told = List<Progress>()
  _ = plan(northerly(9), sloop(), east_by(12.0), [midnight, hours(5.0)], progress => {
    told.push(progress)
    true
  })

  told.dedup()
  expect told.map(p => (p.passage, p.time, p.miles_to_go.round()))
    == [(0, midnight, 12.0), (0, hours(1.0), 5.0), (1, hours(5.0), 12.0), (1, hours(6.0), 5.0)]
}

test "a cancel stops the whole plan at once" {
  last_time = hours(each(0.0, 1.0, 5.0, 6.0))
  var told = List<Int>()
  expect plan(northerly(9), sloop(), east_by(12.0), [midnight, hours(5.0)], progress => {
    told.push(progress.time)
    progress.time < last_time
  }) fails :canceled

  expect told.find(last_time) == told.size - 1
}

test "a bad request is refused, even with no departures" {
  expect plan(northerly(3), sloop(), east_by(61.0), [], _ => true) fails :bad_request(
    :bad_destination(:outside_forecast)
  )
}
