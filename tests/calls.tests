// Calls of `plan` and `replan` with the sloop, for the tests that go through the whole library.

import ../passage { Outcome, Progress, plan, replan }
import ../src/invented { hour_zero, sloop }
import ../src/request { Request }
import ../src/route { Route }
import ../src/sailing { Tack }
import ../src/sea { Sea }

pub fn planned(sea: Sea, request: Request, departure: Int = hour_zero) -> Outcome {
  plan(sea, sloop(), request, [departure], _ => true).passages[0].outcome
}

pub fn replanned(sea: Sea, request: Request, tack: Tack? = none) -> Outcome {
  replan(sea, sloop(), request, hour_zero, tack, _ => true)
}

pub fn route_of(outcome: Outcome) -> Route {
  :arrives(found) | :outlasts_forecast(found) = outcome else panic("it should have a route")
  found
}

pub fn arrival(outcome: Outcome) -> Route {
  :arrives(found) = outcome else panic("it should arrive")
  found
}

// A call that a test makes again and again. It's a replan, unless it's a plan of one departure.
pub data Call {
  sea: read Sea,
  request: Request,
  now: Int = hour_zero,
  tack: Tack? = none,
  is_plan: Bool = false,
}

fn Call.make(self, keep_going: fn(Progress) -> Bool) -> Outcome {
  if @is_plan {
    plan(@sea, sloop(), @request, [@now], keep_going).passages[0].outcome
  } else {
    replan(@sea, sloop(), @request, @now, @tack, keep_going)
  }
}

// Returns the outcome, and all of the progress that `keep_going` is told.
pub fn Call.watched(self) -> (Outcome, List<Progress>) {
  var told = List<Progress>()
  outcome = @make(progress => {
    told.push(progress)
    true
  })

  (outcome, told)
}

// Cancels at each call of `keep_going` in turn. That has to be the last, and to fail the call.
pub fn Call.expect_each_cancel_to_stop_it(self) {
  for last_call in 1..=@watched().1.size {
    var calls = 0
    expect @make(_ => {
      calls += 1
      calls < last_call
    }) fails :canceled

    expect calls == last_call
  }
}
