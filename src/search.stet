// Grows the front of reachable places hour by hour, until it comes to the destination.
//
// Each boat (node.stet) tries many helms (helms.stet), and the fleet is pruned (front.stet).
// throttle.stet says when an engine is started or stopped, and opening.stet how a replan may begin.

import ./arrival { arriving_step, has_arrived }
import ./front { Detail, Entrant }
import ./geo { Point }
import ./guide { Guide }
import ./helms
import ./inshore { Explored, Narrows }
import ./node { Node, engine_miles, inshore_miles }
import ./opening { Opening }
import ./outlook { Outlook, stays_in }
import ./route { Order }
import ./sailing { Step, Tack }
import ./sea { Fix }
import ./throttle { Gauge, Throttle }
import ./voyage { Voyage }
import ./waits
import ./wind { Window }
import ./yacht { step_seconds }

const hour = 3600

// Narrows are only explored spot by spot by the boats that are within this many miles of the lead.
const narrows_lag_miles = 4.0

// What a search may use: its seconds of fuel, and the time when there's no more point in arriving.
pub data Allowance { fuel: Int, deadline: Int? }

pub const under_sail = Allowance { fuel: 0, deadline: none }

type Search {
  voyage: read Voyage,
  guide: read Guide,
  allowance: Allowance,
  opening: Opening,

  // The destination, as the boat that's nearest to it steers for it.
  goal: Point,

  // Every boat that has been sailed on, which is where a `parent` points.
  history: List<Node> = [],

  // The boats that may change course after each step of this hour.
  waiting: List<List<Node>> = [],

  // The boats that have started or stopped the engine in this hour, and have yet to be sailed on.
  switched: List<Node> = [],
  hour_start: Int,
  hour_end: Int,
  explored: Explored = Explored(),
  arrival: Node? = none,
}

// Returns the orders that lead to the destination, or else to the nearest place to it by water when
// the forecast ends. Returns none if every boat is trapped, or the deadline comes first.
//
// `watch` is told the time that the front has reached, and how near it is to the destination.
pub fn search<E>(
  voyage: Voyage,
  guide: Guide,
  start: Fix,
  tack: Tack?,
  watch: fn(Int, F64) fails E,
  allowance: Allowance = under_sail,
) -> List<Order>? fails E {
  if has_arrived(voyage, start) { return [] }

  reluctant = Opening.reluctant(start.time, guide.miles_from(start.point))
  usual = try grow(voyage, guide, start, tack, reluctant, allowance, watch)
  if opening.is_near_miss(tack, usual.miles_left) {
    eager = grow(voyage, guide, start, tack, Opening.eager(start.time), allowance, watch)
    if eager is some(ending) and ending.miles_left is none { return ending.orders }
  }

  usual.orders
}

// If the orders don't arrive, they leave some miles to go by water.
data Ending { orders: List<Order>, miles_left: F64? }

fn grow<E>(
  voyage: Voyage,
  guide: Guide,
  start: Fix,
  tack: Tack?,
  opening: Opening,
  allowance: Allowance,
  watch: fn(Int, F64) fails E,
) -> Ending? fails E {
  goal = voyage.destination
  var state = Search {
    voyage,
    guide,
    allowance,
    opening,
    goal,
    hour_start: start.time,
    hour_end: start.time,
  }

  var fleet: List<Node> = [Node { fix: start, tack, fuel: allowance.fuel }]
  loop {
    if state.is_past_deadline() { return none }
    nearest = fleet.min_by(node => node.fix.point.miles_to(goal)) else return none
    (time, miles_to_go) = (state.hour_end, nearest.fix.point.miles_to(goal))
    watch(time, miles_to_go)
    if time == voyage.sea.forecast_end() {
      last = try fleet.min_by(node => guide.miles_from(node.fix.point) + node.penalty.miles)
      return Ending { orders: state.orders_to(last), miles_left: guide.miles_from(last.fix.point) }
    }

    state.goal = voyage.goal(nearest.fix.point)
    fleet = state.sail_an_hour(fleet)
    if state.arrival is some(node) and (fleet.is_empty() or not state.may_yet_beat(node)) {
      found = state.orders_to(node)
      orders = waits.without_idle(voyage, start, tack, found, () => watch(time, miles_to_go))
      return Ending { orders, miles_left: none }
    }
  }
}

fn Search.is_past_deadline(self) -> Bool {
  @arrival is none and @allowance.deadline is some(deadline) and @hour_end >= deadline
}

// An arrival that has a penalty can lose to one in the next hour.
fn Search.may_yet_beat(self, first: Node) -> Bool {
  @hour_end < min(first.judged_time(), @voyage.sea.forecast_end())
}

// Returns the boats that are kept at the end of the hour.
fn Search.sail_an_hour(edit self, fleet: [Node]) -> List<Node> {
  @hour_start = @hour_end
  @hour_end = min(@hour_start + hour, @voyage.sea.forecast_end())
  steps = (@hour_end - @hour_start).ceil_div(step_seconds)
  @waiting = List.filled(steps, [])

  (fine, coarse): (Detail, Detail) = if @allowance.fuel > 0 {
    (:fine_by_fuel, :coarse_by_fuel)
  } else {
    (:fine, :coarse)
  }

  var cut_short = List<Node>()
  if @history.is_empty() {
    first = @remember(fleet[0])
    cut_short = opening.short_boards(@voyage, fleet[0], first)
  }

  @fan_out(fleet + cut_short, fine)
  for step in 0..steps - 1 { @fan_out(@survivors(step, coarse), coarse) }
  @survivors(steps - 1, fine)
}

// Takes the boats that are waiting after a step, and returns those that are worth sailing on.
fn Search.survivors(edit self, step: Int, detail: Detail) -> List<Node> {
  nodes = replace(edit @waiting[step], [])
  entrants = nodes.map(node => @entrant(node))
  var kept = @prune(entrants, detail)
  narrowing = @goal.narrowing()
  left = entrants.map(entrant => entrant.miles_by_water(@goal, narrowing))
  lead = left.min_by(miles => miles) else return []
  for i, node in nodes {
    if not node.is_inshore { continue }
    if @explored.enter(node.fix.time, node.fix.point, @gauge(node)) { kept.add(i) }
    if left[i] <= lead + narrows_lag_miles and @enter_narrows(node) { kept.add(i) }
  }

  kept.map(i => nodes[i])
}

// Says whether a boat is in narrow water, and is the first at that spot on its tack.
fn Search.enter_narrows(edit self, node: Node) -> Bool {
  Fix { time, point, .. } = node.fix
  for narrows in Narrows.all {
    is_first = @explored.enter_narrows(narrows, time, point, @gauge(node), node.tack)
    if is_first and @voyage.fairway.is_hemmed_in(point, narrows.miles) { return true }
  }

  false
}

fn Search.gauge(self, node: Node) -> Gauge { Gauge(node.fuel, @allowance.fuel) }

// Fuel that there's no time left to burn counts for nothing.
fn Search.entrant(self, node: Node) -> Entrant {
  time_left = (@allowance.deadline else @voyage.sea.forecast_end()) - node.fix.time
  fuel = engine_miles(@voyage, min(node.fuel, time_left))
  ahead = @guide.ahead(node.way, node.fix.point)
  Entrant { point: node.fix.point, handicap: node.handicap + node.penalty.miles, fuel, ahead }
}

fn Search.prune(self, entrants: [Entrant], detail: Detail) -> Set<Int> {
  front.prune(entrants, @voyage.start, @goal, detail)
}

// Sends each boat off under every helm. Nearly all of those runs would be pruned, so in open water
// they're first pruned by a quick estimate of where they'd end, and only the rest are sailed.
fn Search.fan_out(edit self, fleet: [Node], detail: Detail) {
  var open_runs = List<Node>(), estimates = List<Entrant>()
  for node in fleet {
    (parent, outlook) = (@remember(node), Outlook(@voyage, node, @hour_end))
    guided = Node { ..node, way: @guide.way_from(node.fix.point) }
    for helm in helms.choices(@voyage, node, outlook.weather, outlook.seconds) {
      run = @opening.judge(@voyage, guided.taking(helm, parent)) else continue
      if outlook.estimate(@voyage, run) is some(end) {
        open_runs.push(run)
        estimates.push(@entrant(end))
      } else {
        @hold(run, outlook.clearing)
      }
    }
  }

  for i in @prune(estimates, detail) { @hold(open_runs[i], none) }
  while @switched.pop() is some(node) { @hold(node, none) }
}

// Sails a boat under its helm as far as it can go this hour, and leaves it waiting wherever it may
// change course.
fn Search.hold(edit self, first: Node, clearing: Window?) {
  var node = first, engine = Throttle(@voyage, first)
  while node.fix.time < @hour_end {
    if @arrival is some(best) and best.judged_time() <= node.judged_time() { return }

    end = min(sailing.end_of_step(@hour_start, node.fix.time), @hour_end)
    step = @step_toward(node, end) else return
    is_clear = stays_in(clearing, step)
    if not is_clear {
      @voyage.check(step) catch _ { return }
    }

    node = node.after(@voyage, step)
    if node.fix.time == end {
      node.is_inshore = not is_clear and @voyage.fairway.is_near_land(node.fix.point, inshore_miles)
      must_stop = end == @hour_end or node.is_approaching(@voyage)
      if must_stop or node.is_inshore { @wait(node) }
      if must_stop { return }
    }

    match engine.decide(@voyage, node, end) {
      :carry_on => {}
      :stop => return @switch_engine(node)
      :try_both => @switch_engine(node)
    }
  }
}

// Returns a boat's next step, which lasts until `end` at most and has yet to be checked. Returns
// none if it can't go on under its helm.
inline fn Search.step_toward(edit self, node: Node, end: Int) -> Step? {
  seconds = node.seconds_of(end - node.fix.time)

  // A boat may arrive, even if the rest of the step would leave the forecast or hit the quay.
  step = @voyage.sail_to_shift(node.fix, node.tack, node.helm, seconds) else {
    weather = node.weather_for(@voyage, seconds)
    reckoned = sailing.reckon(@voyage.yacht, node.fix, node.tack, node.helm, weather, seconds)
    if reckoned is some(run) { @try_to_arrive(node, run) }
    return none
  }

  @try_to_arrive(node, step)
  if node.helm is not :motor(_) { return step }

  motored = throttle.motored_part(@voyage, node, step)
  if motored is none and node.is_running { @switch_engine(node) }
  motored
}

// Sends boats on from here for the rest of the hour, with the engine stopped or started.
fn Search.switch_engine(edit self, node: Node) {
  parent = @remember(node)
  for helm in helms.after_switching(@voyage, node, @hour_end - node.fix.time) {
    @switched.push(node.taking(helm, parent))
  }
}

// Returns the boat's index in the history.
fn Search.remember(edit self, node: Node) -> Int {
  @history.push(node)
  @history.size - 1
}

fn Search.wait(edit self, node: Node) {
  @waiting[(node.fix.time - @hour_start - 1) / step_seconds].push(node)
}

// If a step passes the destination, and no boat gets there sooner, this one is the arrival.
fn Search.try_to_arrive(edit self, from: Node, step: Step) {
  last = arriving_step(@voyage, from.tack, step) else return
  node = from.after(@voyage, last)
  if @arrival is some(best)
      and (best.judged_time(), best.handicap) <= (node.judged_time(), node.handicap) {
    return
  }

  @arrival = node
}

fn Search.orders_to(self, last: Node) -> List<Order> {
  var orders = List<Order>(), node = last
  while node.parent is some(parent) {
    orders.push(Order { helm: node.helm, until: node.fix.time })
    node = @history[parent]
  }

  orders.reversed()
}
