// The firmware is asked whether to keep going until the last of the work is done.

import ../src/invented { between, hour_zero, island, northerly, place }
import ../src/request { Request }
import ../src/sea { Sea }
import ./calls { Call }

// The passage takes a little over an hour. Without a second hour, it outlasts the forecast.
fn eastward() -> Request { between(place(0.0, 0.0), place(7.5, 0.0)) }

fn past_an_island(last_hour: Int) -> Sea { northerly(last_hour, [island(3.0, 5.0, 4.0, 6.0)]) }

test "the last progress is repeated while the ways are surveyed, and while a route is checked" {
  (last_hour, is_replan) = (each(1, 2), each(false, true))
  sea = past_an_island(last_hour)
  (_, told) = Call { sea, request: eastward(), tack: :port, is_plan: not is_replan }.watched()
  repeats = told.chunks_by(progress => progress.time)
  expect repeats.all(run => run.all(progress => progress == run[0]))
  expect repeats[0].size > 1 and repeats[repeats.size - 1].size > 1

  // A replan that only just outlasts the forecast is searched twice.
  hours: List<Int> = if last_hour == 1 and is_replan { [0, 3600, 0, 3600] } else { [0, 3600] }
  expect repeats.map(run => run[0].time - hour_zero) == hours
}

test "a cancel is heard while it's found that there's no way" {
  sea = northerly(1, [island(3.0, -70.0, 4.0, 70.0)])
  call = Call { sea, request: eastward(), now: hour_zero + 3600 }
  (outcome, told) = call.watched()
  expect outcome is :no_way_by_water and told.all(progress => progress == told[0])
  expect not told.is_empty()
  call.expect_each_cancel_to_stop_it()
}

test "a cancel stops each part of a replan at sea that outlasts the forecast" {
  set_time_limit(120s)
  sea = northerly(1, [island(0.4, -0.1, 0.5, 0.1)])
  call = Call { sea, request: eastward(), now: hour_zero + 3540 }
  expect call.watched().0 is :outlasts_forecast(_)
  call.expect_each_cancel_to_stop_it()
}

test "a cancel at any call is the last, and fails the call" {
  set_time_limit(120s)
  (last_hour, is_plan) = each((1, false), (2, true))
  sea = past_an_island(last_hour)
  Call { sea, request: eastward(), tack: :port, is_plan }.expect_each_cancel_to_stop_it()
}
