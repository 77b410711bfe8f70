// Within an end's pilotage distance, a route may come as near as 0.1 miles to land.

import ../passage { plan, replan }
import ../src/invented { between, midnight, open_sea, place, sloop, steady, wind_from }
import ../src/pilotage { Pilotage }
import ../src/voyage { Request }

fn at_one_end(miles: F64, is_start: Bool) -> Pilotage {
  if is_start { Pilotage { start: miles } } else { Pilotage { destination: miles } }
}

fn short_hop(pilotage: Pilotage) -> Request {
  Request { ..between(place(0.0, 0.0), place(1.0, 0.0)), pilotage }
}

test "a distance that isn't from 0 to 10 is refused at either end, by a plan and a replan" {
  sea = open_sea(steady(wind_from(0.0, 12.0), 1))
  miles = each(-1.0, -1e-300, 10.000001, 10.1, F64.infinity(), F64.nan())
  request = short_hop(at_one_end(miles, each(true, false)))
  expect plan(sea, sloop(), request, [], _ => true) fails :bad_request(:bad_pilotage)
  expect replan(sea, sloop(), request, midnight, none, _ => true) fails :bad_request(:bad_pilotage)
}

test "any distance from 0 to 10 is taken" {
  sea = open_sea(steady(wind_from(0.0, 12.0), 1))
  request = short_hop(at_one_end(each(0.0, -0.0, 1e-300, 10.0), each(true, false)))
  expect replan(sea, sloop(), request, midnight, none, _ => true) is :arrives(_)
}
