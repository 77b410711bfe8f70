// A wake is audited in pieces. These lemmas show that the pieces leave no second out.

part of rehearsal

// The fixes are the steered boat's, one for each second up to `end`.
spec fn Rehearsal.is_wake(self, wake: [Fix], end: Int) -> Bool {
  wake.size > 0 and every i in 0..wake.size {
    wake[i].time == end - (wake.size - 1 - i) and identical(@fix_at(wake[i].time), some(wake[i]))
  }
}

proof fn wakes_join(run: Rehearsal, first: [Fix], second: [Fix], end: Int) {
  require run.is_wake(second, end), run.is_wake(first, second[0].time)

  claim run.is_wake(first + second[1..], end)
}

proof fn stays_afloat_longer(run: Rehearsal, wake: [Fix], end: Int) {
  require run.is_wake(wake, end), run.is_afloat_until(wake[0].time)
  require every i in 1..wake.size { audit.is_afloat_between(run.sea, wake[i - 1], wake[i]) }

  claim run.is_afloat_until(end)

  prove every time in wake[0].time..end { run.is_afloat_at(time) } by {
    spec i = time - wake[0].time + 1
    prove audit.is_afloat_between(run.sea, wake[i - 1], wake[i])
  }
}

proof fn stays_within_limit_longer(run: Rehearsal, wake: [Fix], end: Int) {
  require run.is_wake(wake, end), run.is_within_limit_until(wake[0].time)
  require every i in 1..wake.size {
    audit.is_within_limit_between(run.sea, run.max_wind, wake[i - 1], wake[i])
  }

  claim run.is_within_limit_until(end)

  prove every time in wake[0].time..end { run.is_within_limit_at(time) } by {
    spec i = time - wake[0].time + 1
    prove audit.is_within_limit_between(run.sea, run.max_wind, wake[i - 1], wake[i])
  }
}

proof fn never_goes_inland(run: Rehearsal, end: Int) {
  require run.is_afloat_until(end), run.is_within_limit_until(end)

  claim every time in run.route.start.time..end + 1 { run.is_on_the_water_at(time) }

  prove every time in run.route.start.time..end + 1 { run.is_on_the_water_at(time) } by {
    if time > run.route.start.time { stays_on_the_water(run, time - 1) }
  }
}

proof fn stays_on_the_water(run: Rehearsal, time: Int) {
  require run.is_on_the_water_at(time), run.is_afloat_at(time), run.is_within_limit_at(time)

  claim run.is_on_the_water_at(time + 1)

  if run.fix_at(time) is some(from) and run.fix_at(time + 1) is some(to) {
    chart.stays_on_its_side(run.sea.chart, Line { from: from.point, to: to.point })
  }
}
