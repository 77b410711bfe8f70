// Takes out of a route the waits that gain nothing.
//
// A boat that has lain hove to can have better luck with the pruning than those that went before
// it. If the weather had nothing to do with that, its headings do just as well without the wait.

import ./arrival { arriving_step }
import ./route { Order }
import ./sailing { Tack }
import ./sea { Fix }
import ./voyage { Voyage }
import ./yacht { step_seconds }

// Is given orders that arrive, and returns ones that arrive no later. `watch` is called as the work
// goes on, and stops it by failing.
pub fn without_idle<E>(
  voyage: Voyage,
  start: Fix,
  tack: Tack?,
  orders: [Order],
  watch: fn() fails E,
) -> List<Order> fails E {
  var best = copy orders, end = orders.size - 1
  while best[..end].find_last_where(order => order.helm is :heave_to) is some(last) {
    watch()
    first = (best[..last].find_last_where(order => order.helm is not :heave_to) else -1) + 1
    began = if first == 0 { start.time } else { best[first - 1].until }
    if brought_forward(best, first, last, began) is some(sooner) {
      if sailed_in(voyage, start, tack, sooner) is some(shorter) { best = shorter }
    }

    end = min(first, best.size)
  }

  best
}

// Returns the orders without the wait from `first` to `last`, if it's a step or more. Only whole
// steps are taken out, so that the rest begin where they did.
fn brought_forward(orders: [Order], first: Int, last: Int, began: Int) -> List<Order>? {
  saved = (orders[last].until - began) / step_seconds * step_seconds
  if saved == 0 { return none }

  later = orders[last..].map(order => Order { ..order, until: order.until - saved })
  orders[..first] + later.filter(order => order.until > began)
}

// Returns the orders up to their arrival, if they're safe and have one. The weather may be a little
// different, so the last may have to be held for a little longer.
fn sailed_in(voyage: Voyage, start: Fix, tack: Tack?, orders: [Order]) -> List<Order>? {
  last = orders.last() else panic("a route doesn't end with the wait")
  longer = orders[..orders.size - 1] + [Order { ..last, until: last.until + step_seconds }]
  up_to_arrival(voyage, start, tack, orders) else up_to_arrival(voyage, start, tack, longer)
}

fn up_to_arrival(voyage: Voyage, start: Fix, tack: Tack?, orders: [Order]) -> List<Order>? {
  var fix = start, last_tack = tack, fuel = voyage.yacht.motor.fuel
  for i, order in orders {
    while fix.time < order.until {
      seconds = order.next_step_seconds(voyage, start.time, fix, last_tack)
      if order.helm is :motor(_) { fuel -= seconds }
      if fuel < 0 { return none }

      step = try voyage.sail_blind(fix, last_tack, order.helm, seconds)
      if arriving_step(voyage, last_tack, step) is some(ending) {
        return orders[..i] + [Order { ..order, until: ending.to.time }]
      }

      voyage.check(step) catch _ { return none }
      (fix, last_tack) = (step.to, step.tack)
    }
  }

  none
}
