// The firmware is asked whether to keep going until the last of the work is done.

import ../passage { Outcome, Progress, plan, replan }
import ../src/invented { between, island, midnight, place, sloop, steady, wind_from }
import ../src/sea { Sea }

// The passage takes a little over an hour. Without a second hour, it outlasts the forecast.
fn leave(last_hour: Int, is_replan: Bool, keep_going: fn(Progress) -> Bool) -> Outcome {
  sea = Sea.new(steady(wind_from(0.0, 12.0), last_hour), none, [island(3.0, 5.0, 4.0, 6.0)])
  request = between(place(0.0, 0.0), place(7.5, 0.0))
  if is_replan {
    return replan(sea, sloop(), request, midnight, :port, keep_going)
  }

  plan(sea, sloop(), request, [midnight], keep_going).passages[0].outcome
}

fn progress_told(last_hour: Int, is_replan: Bool) -> List<Progress> {
  var told = List<Progress>()
  _ = leave(last_hour, is_replan, progress => {
    told.push(progress)
    true
  })

  told
}

test "the last progress is repeated while the ways are surveyed, and while a route is checked" {
  (last_hour, is_replan) = (each(1, 2), each(false, true))
  told = progress_told(last_hour, is_replan)
  repeats = told.chunks_by(progress => progress.time)
  expect repeats.all(run => run.all(progress => progress == run[0]))
  expect repeats[0].size > 1 and repeats[repeats.size - 1].size > 1

  // A replan that only just outlasts the forecast is searched twice.
  hours: List<Int> = if last_hour == 1 and is_replan { [0, 3600, 0, 3600] } else { [0, 3600] }
  expect repeats.map(run => run[0].time - midnight) == hours
}

test "a cancel is heard while it's found that there's no way" {
  sea = Sea.new(steady(wind_from(0.0, 12.0), 1), none, [island(3.0, -70.0, 4.0, 70.0)])
  request = between(place(0.0, 0.0), place(7.5, 0.0))
  var told = List<Progress>()
  expect replan(sea, sloop(), request, midnight + 3600, none, progress => {
    told.push(progress)
    true
  }) is :no_way_by_water

  var calls = 0
  expect told.all(progress => progress == told[0])
  expect replan(sea, sloop(), request, midnight + 3600, none, _ => {
    calls += 1
    calls < told.size
  }) fails :canceled
}

test "a cancel stops each part of a replan at sea that outlasts the forecast" {
  set_time_limit(120s)
  sea = Sea.new(steady(wind_from(0.0, 12.0), 1), none, [island(0.4, -0.1, 0.5, 0.1)])
  (request, now) = (between(place(0.0, 0.0), place(7.5, 0.0)), midnight + 3540)
  var total = 0
  expect replan(sea, sloop(), request, now, none, _ => {
    total += 1
    true
  }) is :outlasts_forecast(_)

  for last_call in 1..=total {
    var calls = 0
    expect replan(sea, sloop(), request, now, none, _ => {
      calls += 1
      calls < last_call
    }) fails :canceled

    expect calls == last_call
  }
}

test "a cancel at any call is the last, and fails the call" {
  set_time_limit(120s)
  (last_hour, is_replan) = each((1, true), (2, false))
  for last_call in 1..=progress_told(last_hour, is_replan).size {
    var calls = 0
    expect leave(last_hour, is_replan, _ => {
      calls += 1
      calls < last_call
    }) fails :canceled

    expect calls == last_call
  }
}
