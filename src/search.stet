// Grows the front of reachable places hour by hour, until it comes to the destination.

import ./audit { arrival_miles }
import ./front { Detail, Entrant }
import ./geo { Line, Point, Vector }
import ./inshore { Explored }
import ./route { Order }
import ./sailing { Helm, Step, Tack, heading_of }
import ./sea { Fix, Weather }
import ./voyage { Voyage }
import ./wind { Window }
import ./yacht { step_seconds }

const hour = 3600

// Headings are tried this many degrees apart, along with a few that are chosen for the moment.
const fan_degrees = 10

// This near the destination, an hour is too long to hold a heading, so a boat may change it at
// every step.
const approach_miles = 8.0

// Nor is an hour short enough to round a headland, so a boat may also change course whenever it's
// this near to the offing.
const inshore_miles = 1.0

// How many miles an estimate of an hour's run is allowed to be out by.
const reckoning_error = 0.5

// The water around a boat is checked once for all of its helms, as far as it could go at this many
// knots. A run that goes further is checked by itself.
const clearing_knots = 12.0

// Of two boats that are nearly level, the one that has given its crew less work is kept. Otherwise
// a route would tack or alter course for every sliver that it gained in a contest. This is how many
// miles each counts for.
const miles_per_turn = 0.25
const miles_per_new_helm = 0.15

// One of the boats that the search imagines. It came here from its `parent` under one `helm`.
data Node {
  fix: Fix,
  tack: Tack?,
  handicap: F64,
  helm: Helm,
  parent: Int?,
  is_inshore: Bool = false,
}

type Search {
  voyage: read Voyage,

  // The destination, as the boat that's nearest to it steers for it.
  goal: Point,

  // Every boat that has been sailed on, which is where a `parent` points.
  history: List<Node> = [],

  // The boats that may change course after each step of this hour.
  waiting: List<List<Node>> = [],
  hour_start: Int,
  hour_end: Int,
  explored: Explored = Explored(),
  arrival: Node? = none,
}

// Returns the orders that lead to the destination, or else to the nearest place to it when the
// forecast ends. Returns none if every boat is trapped.
//
// `watch` is told the time that the front has reached, and how near it is to the destination.
pub fn search<E>(
  voyage: Voyage,
  start: Fix,
  tack: Tack?,
  watch: fn(Int, F64) fails E,
) -> List<Order>? fails E {
  if has_arrived(voyage, start) { return [] }

  goal = voyage.destination.point
  var state = Search { voyage, goal, hour_start: start.time, hour_end: start.time }
  var fleet: List<Node> = [Node { fix: start, tack, handicap: 0.0, helm: :heave_to, parent: none }]
  loop {
    nearest = fleet.min_by(node => node.fix.point.miles_to(goal)) else return none
    watch(state.hour_end, nearest.fix.point.miles_to(goal))
    if state.hour_end == voyage.sea.forecast_end() { return state.orders_to(nearest) }

    state.goal = voyage.goal(nearest.fix.point)
    fleet = state.sail_an_hour(fleet)
    if state.arrival is some(node) { return state.orders_to(node) }
  }
}

// Returns the boats that are kept at the end of the hour.
fn Search.sail_an_hour(edit self, fleet: [Node]) -> List<Node> {
  @hour_start = @hour_end
  @hour_end = min(@hour_start + hour, @voyage.sea.forecast_end())
  steps = (@hour_end - @hour_start).ceil_div(step_seconds)
  @waiting = List.filled(steps, [])

  @fan_out(fleet, :fine)
  for step in 0..steps - 1 { @fan_out(@survivors(step, :coarse), :coarse) }
  @survivors(steps - 1, :fine)
}

// Takes the boats that are waiting after a step, and returns those that are worth sailing on.
fn Search.survivors(edit self, step: Int, detail: Detail) -> List<Node> {
  nodes = replace(edit @waiting[step], [])
  var kept = @prune(nodes.map(node => node.entrant()), detail)
  for i, node in nodes {
    if node.is_inshore and @explored.enter(node.fix.time, node.fix.point) { kept.add(i) }
  }

  kept.map(i => nodes[i])
}

fn Search.prune(self, entrants: [Entrant], detail: Detail) -> Set<Int> {
  front.prune(entrants, @voyage.start.point, @goal, detail)
}

// Sends each boat off under every helm. Nearly all of those runs would be pruned, so in open water
// they're first pruned by a quick estimate of where they'd end, and only the rest are sailed.
fn Search.fan_out(edit self, fleet: [Node], detail: Detail) {
  var open_runs = List<Node>(), estimates = List<Entrant>()
  for node in fleet {
    parent = @history.size
    @history.push(node)
    seconds = @hour_end - node.fix.time
    is_near = is_approaching(@voyage, node.fix)
    held = if is_near { min(seconds, step_seconds) } else { seconds }
    weather = weather_ahead(@voyage, node.fix, held)
    miles = clearing_knots * F64(held) / F64(hour)
    clearing = @voyage.clearing(node.fix, held, miles, max(inshore_miles, reckoning_error))
    for helm in choices(@voyage, node, weather) {
      handicap = node.handicap + if helm == node.helm { 0.0 } else { miles_per_new_helm }
      run = Node { ..node, helm, parent, handicap }
      if not is_near
          and sailing.reckon(@voyage.yacht, node.fix, node.tack, helm, weather, seconds)
            is some(step)
          and is_in_open_water(@voyage, step, clearing) {
        open_runs.push(run)
        estimates.push(run.after(step).entrant())
      } else {
        @hold(run, clearing)
      }
    }
  }

  for i in @prune(estimates, detail) { @hold(open_runs[i], none) }
}

// Returns the weather where a boat is, halfway through the time that it will hold its next helm.
fn weather_ahead(voyage: Voyage, fix: Fix, held: Int) -> Weather {
  halfway = Fix { ..fix, time: fix.time + held / 2 }
  voyage.sea.weather(halfway) else panic("a boat is never outside the forecast")
}

fn is_in_open_water(voyage: Voyage, run: Step, clearing: Window?) -> Bool {
  goal = voyage.goal(run.from.point)
  track = Line { from: run.from.point, to: run.to.point }
  voyage.sea.covers(run.to)
    and track.gap_to_point(goal, goal.narrowing()) > approach_miles
    and (stays_in(clearing, run) or voyage.has_room(run.from, run.to, reckoning_error))
}

fn stays_in(clearing: Window?, step: Step) -> Bool {
  clearing is some(window)
    and window.holds(step.from.time, step.from.point)
    and window.holds(step.to.time, step.to.point)
    and step.via.all(fix => window.holds(fix.time, fix.point))
}

// Sails a boat under its helm as far as it can go this hour, and leaves it waiting wherever it may
// change course.
fn Search.hold(edit self, first: Node, clearing: Window?) {
  var node = first
  while node.fix.time < @hour_end {
    if @arrival is some(best) and best.fix.time <= node.fix.time { return }

    end = min(sailing.end_of_step(@hour_start, node.fix.time), @hour_end)
    seconds = end - node.fix.time

    // A boat may arrive, even if the rest of the step would leave the forecast or hit the quay.
    step = @voyage.sail_to_shift(node.fix, node.tack, node.helm, seconds) else {
      weather = weather_ahead(@voyage, node.fix, seconds)
      estimate = sailing.reckon(@voyage.yacht, node.fix, node.tack, node.helm, weather, seconds)
      if estimate is some(run) { @try_to_arrive(node, run) }
      return
    }

    @try_to_arrive(node, step)
    is_clear = stays_in(clearing, step)
    if not is_clear {
      @voyage.check(step) catch _ { return }
    }

    node = node.after(step)
    if node.fix.time < end { continue }

    node.is_inshore = not is_clear and @voyage.is_near_land(node.fix.point, inshore_miles)
    must_stop = node.fix.time == @hour_end or is_approaching(@voyage, node.fix)
    if must_stop or node.is_inshore { @wait(node) }
    if must_stop { return }
  }
}

fn Node.after(self, step: Step) -> Node {
  Node {
    ..self,
    fix: step.to,
    tack: step.tack,
    handicap: @handicap + if step.turn is none { 0.0 } else { miles_per_turn },
  }
}

fn Node.entrant(self) -> Entrant { Entrant { point: @fix.point, handicap: @handicap } }

fn Search.wait(edit self, node: Node) {
  @waiting[(node.fix.time - @hour_start - 1) / step_seconds].push(node)
}

// If a step passes the destination, and no boat gets there sooner, this one is the arrival.
fn Search.try_to_arrive(edit self, from: Node, step: Step) {
  last = arriving_step(@voyage, from, step) else return
  node = from.after(last)
  if @arrival is some(best) and (best.fix.time, best.handicap) <= (node.fix.time, node.handicap) {
    return
  }

  @arrival = node
}

fn Search.orders_to(self, last: Node) -> List<Order> {
  var orders = List<Order>(), node = last
  while node.parent is some(parent) {
    orders.push(Order { helm: node.helm, until: node.fix.time })
    node = @history[parent]
  }

  orders.reversed()
}

// The present helm comes first, since the first of several boats that are level is the one kept.
fn choices(voyage: Voyage, node: Node, weather: Weather) -> List<Helm> {
  eye = weather.wind.times(-1.0).bearing()
  (beat, run) = voyage.yacht.best_angles(weather.wind.length())

  var helms: List<Helm> = [node.helm]
  helms.push_unique(:heave_to)
  for bearing in [
    course_to_steer(voyage, node.fix, weather),
    eye - beat,
    eye + beat,
    eye - run,
    eye + run,
  ] {
    helms.push_unique(:steer(heading_of(bearing)))
  }

  for heading in 0..360 by fan_degrees { helms.push_unique(:steer(heading)) }
  helms
}

// Returns the bearing to steer for the destination, allowing for the current across the way.
fn course_to_steer(voyage: Voyage, fix: Fix, weather: Weather) -> F64 {
  bearing = fix.point.offset_to(voyage.goal(fix.point), fix.point.narrowing()).bearing()
  speed = sailing.velocity(voyage.yacht, :steer(heading_of(bearing)), weather)
    .minus(weather.current)
    .length()
  set = Vector.toward(bearing).cross(weather.current)
  if set.abs() < speed { bearing - (set / speed).asin().to_degrees() } else { bearing }
}

fn is_approaching(voyage: Voyage, fix: Fix) -> Bool {
  goal = voyage.goal(fix.point)
  goal.offset_to(fix.point, goal.narrowing()).length() <= approach_miles
}

fn has_arrived(voyage: Voyage, fix: Fix) -> Bool {
  rest = Line { from: fix.point, to: voyage.goal(fix.point) }
  rest.from.miles_to(rest.to) <= arrival_miles and voyage.sea.chart.is_clear(rest, 0.0, 1.0)
}

// If a step passes the destination, returns the shorter step that ends there. If there's no room
// for the boat at the berth itself, it stops short.
fn arriving_step(voyage: Voyage, node: Node, step: Step) -> Step? {
  goal = voyage.goal(step.from.point)
  narrowing = goal.narrowing()
  track = Line { from: step.turned.point, to: step.to.point }
  (enters, _) = try track.shares_within(arrival_miles, goal, narrowing)
  along = track.from.offset_to(track.to, narrowing)
  nearest = along.nearest_share(track.from.offset_to(goal, narrowing))

  for short_by in [0.0, 0.5, 0.9] {
    share = nearest - short_by * (nearest - enters)
    sailed = (share * F64(step.to.time - step.turned.time)).round().to_int()
      else panic("a share is from 0 to 1")
    seconds = max(1, step.turned.time + sailed - step.from.time)
    last = voyage.sail(node.fix, node.tack, node.helm, seconds) catch _ { continue }
    if has_arrived(voyage, last.to) and not last.misses_a_turn(voyage.yacht) { return last }
  }

  none
}
