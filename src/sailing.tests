import ./engine
import ./field { Grid }
import ./invented {
  diesel, forecast, hour_zero, hours, northerly, open_sea, point, sloop, steady, wind_from,
}

const origin = Fix { time: hour_zero, point: geo.Point { x: 0, y: 0 } }

fn step(sea: Sea, tack: Tack?, helm: Helm) -> Step {
  sail(sea, Yacht.new(sloop()), origin, tack, helm, 600, usual_tolerance)
    else panic("it stays in the forecast")
}

fn Step.miles(self) -> F64 { @from.point.miles_to(@to.point).round_to(3) }

test "a boat reaches at its table's speed, with the wind over the proper side" {
  east = step(northerly(2), none, :steer(90))
  expect (east.to.time, east.to.point) == (hour_zero + 600, point(7.0 / 6.0, 0.0))
  expect east.tack == :port and east.turn is none
  expect step(northerly(2), none, :steer(270)).tack == :starboard
}

test "a tack and a gybe each cost their own time" {
  tacked = step(northerly(2), :starboard, :steer(45))
  expect tacked.turn == :tack and tacked.turned.time == hour_zero + 120
  expect tacked.miles() == 0.667  // 8 minutes at 5 knots

  gybed = step(northerly(2), :starboard, :steer(120))
  expect gybed.turn == :gybe and gybed.tack == :port
  expect gybed.miles() == 1.05  // 9 minutes at 7 knots
}

test "a boat can run a little by the lee without gybing" {
  expect step(northerly(2), :starboard, :steer(178)).turn is none
  expect step(northerly(2), :starboard, :steer(176)).turn == :gybe
}

test "a boat that's hove to or head to wind goes with the current, and keeps its tack" {
  sea = Sea.new(steady(wind_from(0.0, 12.0), 2), steady(Vector { east: 0.0, north: -3.0 }, 2), [])
  drift = step(sea, :port, each(Helm.heave_to, :steer(0)))
  expect drift.to.point == point(0.0, -0.5) and drift.tack == :port
}

test "a step follows a wind that's rising" {
  // The wind goes from 6 knots to 12 in the hour, and the boat from 4.4 to 7.
  sea = open_sea(forecast(60, 60, 2, (hour, _, _) => wind_from(0.0, 6.0 + 6.0 * hour)))
  expect step(sea, none, :steer(90)).miles() == ((4.4 + 2.6 / 12.0) / 6.0).round_to(3)
}

test "a step can't end outside the forecast" {
  (time, east) = each((hour_zero, 59.0), (hours(2.0) - 599, 0.0))
  from = Fix { time, point: point(east, 0.0) }
  expect sail(northerly(2), Yacht.new(sloop()), from, none, :steer(90), 600, usual_tolerance)
    is none
}

test "rounding doesn't add up over sixteen days" {
  (sea, yacht) =
    (open_sea(forecast(3000, 3000, 384, (_, _, _) => wind_from(0.0, 12.0))), Yacht.new(sloop()))
  var fix = origin
  while fix.time < hours(384.0) {
    fix = (sail(sea, yacht, fix, none, :steer(90), 600, usual_tolerance)
      else panic("it stays in the forecast")).to
  }

  expect fix.point.miles_to(point(7.0 * 384.0, 0.0)) < 0.001
}

test "a step has a fix at each frame of either forecast" {
  (hourly, once) =
    (steady(wind_from(0.0, 12.0), 2), Grid { ..steady(wind_from(0.0, 1.0), 1), end: hours(2.0) })
  sea = each(Sea.new(hourly, once, []), Sea.new(once, hourly, []))
  from = Fix { ..origin, time: hours(1.0) - 100 }
  across = sail(sea, Yacht.new(sloop()), from, none, :heave_to, 600, usual_tolerance)
    else panic("it stays in the forecast")
  expect across.via.map(fix => fix.time) == [hours(1.0)]
}

test "a fix is only in doubt once the boat's velocity has changed" {
  expect step(northerly(2), :starboard, :steer(45)).to.doubt < 1e-9

  veering = open_sea(forecast(60, 60, 2, (hour, _, _) => wind_from(60.0 * hour, 12.0)))
  expect 0.0 < step(veering, none, :steer(50)).to.doubt < 0.01
}

test "a step can't end where the boat may really be outside the forecast" {
  (north, doubt) = (each(59.995, -59.995), each(0.004, 0.006))
  from = Fix { time: hour_zero, point: point(0.0, north), doubt }
  drift = sail(northerly(2), Yacht.new(sloop()), from, none, :heave_to, 600, usual_tolerance)
  expect (drift is none) == (doubt > 0.005)
}

test "under engine, a boat makes its speed on any heading, and the current is added" {
  sea = Sea.new(steady(wind_from(0.0, 12.0), 2), steady(Vector { east: 0.0, north: -3.0 }, 2), [])
  yacht = Yacht.new(sloop(), engine.motor_of(diesel(1.0)) else panic("it's a good engine"))
  (heading, east, north) = each((0, 0.0, 0.5), (90, 1.0, -0.5), (180, 0.0, -1.5))
  run = sail(sea, yacht, origin, :starboard, :motor(heading), 600, usual_tolerance)
    else panic("it stays in the forecast")
  expect run.to.point == point(east, north) and run.tack is none and run.turn is none
}
