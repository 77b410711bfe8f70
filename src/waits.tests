import ./invented {
  between, forecast, hour_zero, hours, northerly, open_sea, place, sloop, steady, wind_from,
}
import ./sailing { Helm }
import ./sea { Sea }

// Each helm is held until an hour. The destination is 14 miles to the east.
fn trimmed(sea: Sea, helms: [(Helm, F64)]) -> List<(Helm, Int)> {
  voyage = Voyage.new(sea, sloop(), between(place(0.0, 0.0), place(14.0, 0.0)))
  start = Fix { time: hour_zero, point: voyage.start }
  orders = helms.map(((helm, hour)) => Order { helm, until: hours(hour) })
  without_idle(voyage, start, none, orders, () => {})
    .map(order => (order.helm, order.until - hour_zero))
}

test "in a steady wind, every wait is taken out" {
  helms: List<(Helm, F64)> = [
    (:heave_to, 1.0),
    (:heave_to, 1.5),
    (:steer(90), 2.5),
    (:heave_to, 3.0),
    (:steer(90), 4.0),
  ]
  expect trimmed(northerly(5), helms) == [(:steer(90), 3600), (:steer(90), 7200)]
}

test "the last heading is held for longer if the wind was a little lighter" {
  rising = forecast(60, 60, 5, (hour, _, _) => wind_from(0.0, if hour < 3.0 { 11.7 } else { 12.0 }))
  expect trimmed(open_sea(rising), [(:heave_to, 3.0), (:steer(90), 5.0)]) is [(:steer(90), seconds)]
    and 7300 < seconds < 7400
}

test "a wait for a gale to pass is kept, and an idle one after it isn't" {
  sea = open_sea(forecast(60, 5, 6, (hour, east, _) => {
    wind_from(0.0, if hour <= 1.0 and east >= 5.0 { 40.0 } else { 12.0 })
  }))

  expect trimmed(sea, [(:heave_to, 2.0), (:steer(90), 3.0), (:heave_to, 4.0), (:steer(90), 5.0)])
    == [(:heave_to, 7200), (:steer(90), 10_800), (:steer(90), 14_400)]
}

test "a wait for the tide to turn is kept" {
  tide = forecast(
    60,
    60,
    6,
    (hour, _, _) => wind_from(
      0.0,
      [0.0, 1.0, 0.0, -1.0, 0.0, 0.0, 0.0][hour.to_int() else panic("it's whole")],
    ),
  )
  sea = Sea.new(steady(wind_from(0.0, 12.0), 6), tide, [])
  expect trimmed(sea, [(:heave_to, 4.0), (:steer(90), 6.0)])
    == [(:heave_to, 14_400), (:steer(90), 21_600)]
}
