// Grows the front of reachable places hour by hour, until it comes to the destination.

import ./arrival { arriving_step, has_arrived }
import ./front { Detail, Entrant }
import ./geo { Line, Point, Vector }
import ./guide { Guide, Way }
import ./inshore { Explored, Narrows }
import ./opening { Opening, Penalty }
import ./route { Order }
import ./sailing { Heading, Helm, Step, Tack, heading_of }
import ./sea { Fix, Weather }
import ./voyage { Voyage }
import ./waits
import ./wind { Window }
import ./yacht { step_seconds }

const hour = 3600

// Headings are tried this many degrees apart, along with a few that are chosen for the moment.
const fan_degrees = 10
const fan: List<Heading> = List.filled_by(360 / fan_degrees, i => i * fan_degrees)

// This near the destination, an hour is too long to hold a heading, so a boat may change it at
// every step.
const approach_miles = 8.0

// Nor is an hour short enough to round a headland, so a boat may also change course whenever it's
// this near to the offing.
const inshore_miles = 1.0

// Narrows are only explored spot by spot by the boats that are within this many miles of the lead.
const narrows_lag_miles = 4.0

// A board lasts for a whole step. So with under `inshore_miles` of water to each side, a boat may
// shorten one by pinching this many degrees.
const pinches = [2.5, 5.0, 7.5]

// How many miles an estimate of an hour's run is allowed to be out by.
const reckoning_error = 0.5

// The water around a boat is checked once for all of its helms, as far as it could go at this many
// knots. A run that goes further is checked by itself.
const clearing_knots = 12.0

// Of two boats that are nearly level, the one that has given its crew less work is kept. Otherwise
// a route would tack or alter course for every sliver that it gained in a contest. This is how many
// miles each counts for.
const miles_per_turn = 0.25
const miles_per_new_helm = 0.15

// So is the one that has motored less. This share of its miles under engine is held against it.
const share_for_motoring = 0.01

// A boat makes next to no way if its speed is no more than this share of a beam reach's.
const stalled_share = 0.03

// The engine is stopped within this many seconds of the wind passing its limit.
const stop_within = 20

// Between the hours, a boat only thinks again about its engine once the wind has changed by this
// many knots.
const marked_change = 1.5

// The penalty for beginning with a turn mustn't cost an arrival. So if a boat that's under way ends
// this near when the forecast does, the search is made again without it.
const near_miss_miles = 1.5

// What a search may use: its seconds of fuel, and the time when there's no more point in arriving.
pub data Allowance { fuel: Int, deadline: Int? }

pub const under_sail = Allowance { fuel: 0, deadline: none }

// One of the boats that the search imagines. It came here from its `parent` under one `helm`.
data Node {
  fix: Fix,
  tack: Tack?,
  handicap: F64,
  helm: Helm,
  parent: Int?,
  is_inshore: Bool = false,

  // What's held against it for turning in its first step.
  penalty: Penalty = Penalty {},

  // It has cut its first board short.
  must_turn: Bool = false,

  // Its way by water, from where it last had a choice of helms.
  way: Way? = none,

  // The seconds of fuel that are left, and whether the engine was running when it got here.
  fuel: Int,
  is_running: Bool = false,
}

type Search {
  voyage: read Voyage,
  guide: read Guide,
  allowance: Allowance,
  opening: Opening,

  // The destination, as the boat that's nearest to it steers for it.
  goal: Point,

  // Every boat that has been sailed on, which is where a `parent` points.
  history: List<Node> = [],

  // The boats that may change course after each step of this hour.
  waiting: List<List<Node>> = [],

  // The boats that have started or stopped the engine in this hour, and have yet to be sailed on.
  switched: List<Node> = [],
  hour_start: Int,
  hour_end: Int,
  explored: Explored = Explored(),
  arrival: Node? = none,
}

// Returns the orders that lead to the destination, or else to the nearest place to it by water when
// the forecast ends. Returns none if every boat is trapped, or the deadline comes first.
//
// `watch` is told the time that the front has reached, and how near it is to the destination.
pub fn search<E>(
  voyage: Voyage,
  guide: Guide,
  start: Fix,
  tack: Tack?,
  watch: fn(Int, F64) fails E,
  allowance: Allowance = under_sail,
) -> List<Order>? fails E {
  if has_arrived(voyage, start) { return [] }

  reluctant = Opening.reluctant(start.time, guide.miles_from(start.point))
  usual = try grow(voyage, guide, start, tack, reluctant, allowance, watch)
  if tack is not none and usual.miles_left is some(miles) and miles <= near_miss_miles {
    eager = grow(voyage, guide, start, tack, Opening.eager(start.time), allowance, watch)
    if eager is some(ending) and ending.miles_left is none { return ending.orders }
  }

  usual.orders
}

// If the orders don't arrive, they leave some miles to go by water.
data Ending { orders: List<Order>, miles_left: F64? }

fn grow<E>(
  voyage: Voyage,
  guide: Guide,
  start: Fix,
  tack: Tack?,
  opening: Opening,
  allowance: Allowance,
  watch: fn(Int, F64) fails E,
) -> Ending? fails E {
  goal = voyage.destination
  var state = Search {
    voyage,
    guide,
    allowance,
    opening,
    goal,
    hour_start: start.time,
    hour_end: start.time,
  }

  var fleet: List<Node> = [
    Node { fix: start, tack, handicap: 0.0, helm: :heave_to, parent: none, fuel: allowance.fuel },
  ]
  loop {
    if state.is_past_deadline() { return none }
    nearest = fleet.min_by(node => node.fix.point.miles_to(goal)) else return none
    (time, miles_to_go) = (state.hour_end, nearest.fix.point.miles_to(goal))
    watch(time, miles_to_go)
    if time == voyage.sea.forecast_end() {
      last = try fleet.min_by(node => guide.miles_from(node.fix.point) + node.penalty.miles)
      return Ending { orders: state.orders_to(last), miles_left: guide.miles_from(last.fix.point) }
    }

    state.goal = voyage.goal(nearest.fix.point)
    fleet = state.sail_an_hour(fleet)
    if state.arrival is some(node) and (fleet.is_empty() or not state.may_yet_beat(node)) {
      found = state.orders_to(node)
      orders = waits.without_idle(voyage, start, tack, found, () => watch(time, miles_to_go))
      return Ending { orders, miles_left: none }
    }
  }
}

fn Search.is_past_deadline(self) -> Bool {
  @arrival is none and @allowance.deadline is some(deadline) and @hour_end >= deadline
}

// An arrival that has a penalty can lose to one in the next hour.
fn Search.may_yet_beat(self, first: Node) -> Bool {
  @hour_end < min(first.judged_time(), @voyage.sea.forecast_end())
}

// Returns the boats that are kept at the end of the hour.
fn Search.sail_an_hour(edit self, fleet: [Node]) -> List<Node> {
  @hour_start = @hour_end
  @hour_end = min(@hour_start + hour, @voyage.sea.forecast_end())
  steps = (@hour_end - @hour_start).ceil_div(step_seconds)
  @waiting = List.filled(steps, [])

  (fine, coarse): (Detail, Detail) = if @allowance.fuel > 0 {
    (:fine_by_fuel, :coarse_by_fuel)
  } else {
    (:fine, :coarse)
  }

  cut_short = if @history.is_empty() { @short_boards(fleet[0]) } else { List<Node>() }
  @fan_out(fleet + cut_short, fine)
  for step in 0..steps - 1 { @fan_out(@survivors(step, coarse), coarse) }
  @survivors(steps - 1, fine)
}

// Returns the boats that hold on for part of the first step. There are none in open water, where a
// boat can't change course so soon.
fn Search.short_boards(edit self, node: Node) -> List<Node> {
  (start, tack) = (node.fix, node.tack else return [])
  if not is_approaching(@voyage, start)
      and not @voyage.fairway.is_near_land(start.point, inshore_miles) {
    return []
  }

  first = Node { ..node, parent: @history.size, is_inshore: true, must_turn: true }
  @history.push(node)
  choices(@voyage, node, weather_ahead(@voyage, start, 0), 0)
    .filter(helm => helm is :steer(_))
    .flat_map(helm => opening.short_boards(@voyage, start, tack, helm))
    .map(board => Node {
      ..first.after(@voyage, board),
      helm: board.helm,
      handicap: miles_per_new_helm,
    })
}

// Takes the boats that are waiting after a step, and returns those that are worth sailing on.
fn Search.survivors(edit self, step: Int, detail: Detail) -> List<Node> {
  nodes = replace(edit @waiting[step], [])
  entrants = nodes.map(node => @entrant(node))
  var kept = @prune(entrants, detail)
  narrowing = @goal.narrowing()
  left = entrants.map(entrant => entrant.miles_by_water(@goal, narrowing))
  lead = left.min_by(miles => miles) else return []
  for i, node in nodes {
    if not node.is_inshore { continue }
    if @explored.enter(node.fix.time, node.fix.point, @gauge(node)) { kept.add(i) }
    if left[i] <= lead + narrows_lag_miles and @enter_narrows(node) { kept.add(i) }
  }

  kept.map(i => nodes[i])
}

// Says whether a boat is in narrow water, and is the first at that spot on its tack.
fn Search.enter_narrows(edit self, node: Node) -> Bool {
  Fix { time, point, .. } = node.fix
  for narrows in Narrows.all {
    is_first = @explored.enter_narrows(narrows, time, point, @gauge(node), node.tack)
    if is_first and @voyage.fairway.is_hemmed_in(point, narrows.miles) { return true }
  }

  false
}

// Says whether a boat's tank is full, at least half full, or lower.
fn Search.gauge(self, node: Node) -> Int {
  if node.fuel == @allowance.fuel { 2 } else if node.fuel >= @allowance.fuel / 2 { 1 } else { 0 }
}

// Fuel that there's no time left to burn counts for nothing.
fn Search.entrant(self, node: Node) -> Entrant {
  time_left = (@allowance.deadline else @voyage.sea.forecast_end()) - node.fix.time
  fuel = engine_miles(@voyage, min(node.fuel, time_left))
  ahead = @guide.ahead(node.way, node.fix.point)
  Entrant { point: node.fix.point, handicap: node.handicap + node.penalty.miles, fuel, ahead }
}

fn engine_miles(voyage: Voyage, seconds: Int) -> F64 {
  voyage.yacht.motor.speed * F64(seconds) / F64(hour)
}

fn Search.prune(self, entrants: [Entrant], detail: Detail) -> Set<Int> {
  front.prune(entrants, @voyage.start, @goal, detail)
}

// Sends each boat off under every helm. Nearly all of those runs would be pruned, so in open water
// they're first pruned by a quick estimate of where they'd end, and only the rest are sailed.
fn Search.fan_out(edit self, fleet: [Node], detail: Detail) {
  var open_runs = List<Node>(), estimates = List<Entrant>()
  for node in fleet {
    parent = @history.size
    @history.push(node)
    seconds = @hour_end - node.fix.time
    is_near = is_approaching(@voyage, node.fix)
    held = if is_near { min(seconds, step_seconds) } else { seconds }
    weather = weather_ahead(@voyage, node.fix, held)
    miles = clearing_knots * F64(held) / F64(hour)
    clearing = @voyage.clearing(node.fix, held, miles, max(inshore_miles, reckoning_error))
    way = @guide.way_from(node.fix.point)
    for helm in choices(@voyage, node, weather, held) {
      handicap = node.handicap + if helm == node.helm { 0.0 } else { miles_per_new_helm }
      penalty = @opening.penalty(@voyage, node.fix, node.tack, helm)
      if node.must_turn and penalty is none { continue }

      run = Node {
        ..node,
        helm,
        parent,
        handicap,
        way,
        penalty: penalty else node.penalty,
        must_turn: false,
      }

      if not is_near and estimate(@voyage, run, weather, seconds, clearing) is some(end) {
        open_runs.push(run)
        estimates.push(@entrant(end))
      } else {
        @hold(run, clearing)
      }
    }
  }

  for i in @prune(estimates, detail) { @hold(open_runs[i], none) }
  while @switched.pop() is some(node) { @hold(node, none) }
}

// Returns about where a boat will be in some seconds, if it stays in open water.
fn estimate(voyage: Voyage, run: Node, weather: Weather, seconds: Int, clearing: Window?) -> Node? {
  var node = run, felt = weather
  loop {
    left = run.fix.time + seconds - node.fix.time
    held = node.seconds_of(left)
    step = try sailing.reckon(voyage.yacht, node.fix, node.tack, node.helm, felt, held)
    if not is_in_open_water(voyage, step, clearing) { return none }

    node = node.after(voyage, step)
    if held == left { return node }
    felt = weather_ahead(voyage, node.fix, left - held)
    node.helm = make_sail(voyage, node.helm, felt)
  }
}

// Returns the weather where a boat is, halfway through the time that it will hold its next helm.
fn weather_ahead(voyage: Voyage, fix: Fix, held: Int) -> Weather {
  halfway = Fix { ..fix, time: fix.time + held / 2 }
  voyage.sea.weather(halfway) else panic("a boat is never outside the forecast")
}

fn is_in_open_water(voyage: Voyage, run: Step, clearing: Window?) -> Bool {
  goal = voyage.goal(run.from.point)
  track = Line { from: run.from.point, to: run.to.point }
  voyage.sea.covers(run.to)
    and track.gap_to_point(goal, goal.narrowing()) > approach_miles
    and (stays_in(clearing, run) or voyage.has_room(run.from, run.to, reckoning_error))
}

fn stays_in(clearing: Window?, step: Step) -> Bool {
  clearing is some(window)
    and window.holds(step.from.time, step.from.point)
    and window.holds(step.to.time, step.to.point)
    and step.via.all(fix => window.holds(fix.time, fix.point))
}

// Sails a boat under its helm as far as it can go this hour, and leaves it waiting wherever it may
// change course.
fn Search.hold(edit self, first: Node, clearing: Window?) {
  var node = first, noted = motoring_wind(@voyage, first)
  while node.fix.time < @hour_end {
    if @arrival is some(best) and best.judged_time() <= node.judged_time() { return }

    end = min(sailing.end_of_step(@hour_start, node.fix.time), @hour_end)
    seconds = node.seconds_of(end - node.fix.time)

    // A boat may arrive, even if the rest of the step would leave the forecast or hit the quay.
    var step = @voyage.sail_to_shift(node.fix, node.tack, node.helm, seconds) else {
      weather = weather_ahead(@voyage, node.fix, seconds)
      reckoned = sailing.reckon(@voyage.yacht, node.fix, node.tack, node.helm, weather, seconds)
      if reckoned is some(run) { @try_to_arrive(node, run) }
      return
    }

    @try_to_arrive(node, step)
    if node.helm is :motor(_) {
      step = motored_part(@voyage, node, step) else {
        if node.is_running { @stop_engine(node) }
        return
      }
    }

    is_clear = stays_in(clearing, step)
    if not is_clear {
      @voyage.check(step) catch _ { return }
    }

    node = node.after(@voyage, step)
    if node.fix.time < end {
      if node.is_running { return @stop_engine(node) }
      continue
    }

    node.is_inshore = not is_clear and @voyage.fairway.is_near_land(node.fix.point, inshore_miles)
    must_stop = node.fix.time == @hour_end or is_approaching(@voyage, node.fix)
    if must_stop or node.is_inshore { @wait(node) }
    if must_stop { return }
    if node.is_running and node.fuel == 0 { return @stop_engine(node) }
    if not node.is_inshore { @think_again(node, edit noted) }
  }
}

// The edge of a calm can come at any time. So if the wind has changed since it was `noted`, another
// boat goes on from here with the engine started, or stopped.
fn Search.think_again(edit self, node: Node, edit noted: F64?) {
  knots = motoring_wind(@voyage, node) else return
  rise = knots - (noted else F64.infinity())
  if node.is_running and rise >= marked_change {
    @stop_engine(node)
  } else if not node.is_running and rise <= -marked_change {
    @start_engine(node)
  } else {
    return
  }

  noted = knots
}

// Returns the knots of wind where a boat is, if it could motor there.
fn motoring_wind(voyage: Voyage, node: Node) -> F64? {
  if node.fuel == 0 { return none }

  // Too little fuel for a whole run can only end the route.
  is_short = node.fuel < step_seconds and not node.is_running
  if is_short and not is_approaching(voyage, node.fix) { return none }
  if not voyage.may_motor_between(node.fix, node.fix) { return none }
  wind.knots(voyage.sea.wind.strength_at(node.fix.time, node.fix.point))
}

// Returns as much of a step as may be motored. The engine is only started for a whole step, which
// is as long as its shortest run, or for what's left of the forecast.
fn motored_part(voyage: Voyage, node: Node, step: Step) -> Step? {
  if not node.is_running {
    is_long_enough = step.to.time == min(node.fix.time + step_seconds, voyage.sea.forecast_end())
    return if is_long_enough and voyage.may_motor(step) { step } else { none }
  }

  if voyage.may_motor(step) { return step }

  // The engine may have to run to the very edge of a calm, for the sails to catch the wind.
  var longest: Step? = none, low = 0, high = step.to.time - node.fix.time
  while high - low > stop_within {
    middle = (low + high) / 2
    shorter = voyage.sail_blind(node.fix, node.tack, node.helm, middle)
    if shorter is some(part) and voyage.may_motor(part) {
      (longest, low) = (shorter, middle)
    } else {
      high = middle
    }
  }

  longest
}

// The boat motors on as it was heading, or for the destination.
fn Search.start_engine(edit self, node: Node) {
  weather = weather_ahead(@voyage, node.fix, @hour_end - node.fix.time)
  var headings: List<Heading> = [course_to_motor(@voyage, node.fix, weather)]
  if node.helm is :steer(heading) { headings.push_unique(heading) }
  headings.retain(way => speed_under(@voyage, :steer(way), weather) < @voyage.yacht.motor.speed)
  @switch(node, headings.map(way => Helm.motor(way)))
}

// The boat sails on for the rest of the hour.
fn Search.stop_engine(edit self, node: Node) {
  weather = weather_ahead(@voyage, node.fix, @hour_end - node.fix.time)
  @switch(node, [make_sail(@voyage, node.helm, weather)])
}

fn Search.switch(edit self, node: Node, helms: [Helm]) {
  parent = @history.size
  @history.push(node)
  for helm in helms {
    @switched.push(Node { ..node, helm, parent, handicap: node.handicap + miles_per_new_helm })
  }
}

// Returns the helm that gains the most under sail along the heading that was being motored.
fn make_sail(voyage: Voyage, motored: Helm, weather: Weather) -> Helm {
  :motor(heading) = motored else panic("only an engine stops")
  eye = weather.wind.times(-1.0).bearing()
  (beat, _) = voyage.yacht.best_angles(weather.wind.length())
  helms: List<Helm> = [
    :heave_to,
    :steer(heading),
    :steer(heading_of(eye - beat)),
    :steer(heading_of(eye + beat)),
  ]
  ahead = Vector.toward(F64(heading))
  helms.max_by(helm => sailing.velocity(voyage.yacht, helm, weather).dot(ahead))
    else panic("there are four")
}

fn Node.judged_time(self) -> Int { @fix.time + @penalty.seconds }

// Returns how many of some seconds the boat has the fuel to hold its helm for.
fn Node.seconds_of(self, seconds: Int) -> Int {
  if @helm is :motor(_) { min(seconds, @fuel) } else { seconds }
}

fn Node.after(self, voyage: Voyage, step: Step) -> Node {
  var node = Node { ..self, fix: step.to, tack: step.tack, is_running: step.helm is :motor(_) }
  if step.turn is not none { node.handicap += miles_per_turn }
  if node.is_running {
    seconds = step.to.time - step.from.time
    node.fuel -= seconds
    node.handicap += share_for_motoring * engine_miles(voyage, seconds)
  }

  node
}

fn Search.wait(edit self, node: Node) {
  @waiting[(node.fix.time - @hour_start - 1) / step_seconds].push(node)
}

// If a step passes the destination, and no boat gets there sooner, this one is the arrival.
fn Search.try_to_arrive(edit self, from: Node, step: Step) {
  last = arriving_step(@voyage, from.tack, step) else return
  node = from.after(@voyage, last)
  if @arrival is some(best)
      and (best.judged_time(), best.handicap) <= (node.judged_time(), node.handicap) {
    return
  }

  @arrival = node
}

fn Search.orders_to(self, last: Node) -> List<Order> {
  var orders = List<Order>(), node = last
  while node.parent is some(parent) {
    orders.push(Order { helm: node.helm, until: node.fix.time })
    node = @history[parent]
  }

  orders.reversed()
}

// The present helm comes first, since the first of several boats that are level is the one kept.
fn choices(voyage: Voyage, node: Node, weather: Weather, held: Int) -> List<Helm> {
  eye = weather.wind.times(-1.0).bearing()
  (beat, run) = voyage.yacht.best_angles(weather.wind.length())

  var helms: List<Helm> = [node.helm]
  helms.push_unique(:heave_to)
  for bearing in [
    course_to_steer(voyage, node.fix, weather, heading => :steer(heading)),
    eye - beat,
    eye + beat,
    eye - run,
    eye + run,
  ] {
    helms.push_unique(:steer(heading_of(bearing)))
  }

  for heading in fan { helms.push_unique(:steer(heading)) }
  if (node.is_inshore or node.parent is none)
      and voyage.fairway.is_hemmed_in(node.fix.point, inshore_miles) {
    for angle in pinches.map(pinch => beat - pinch) {
      helms.push_unique(:steer(heading_of(eye - angle)))
      helms.push_unique(:steer(heading_of(eye + angle)))
    }
  }

  helms.retain(helm => {
    :steer(heading) = helm else return true
    beat <= off_the_wind(heading, eye) <= run
      or not is_in_irons(voyage, node.fix, helm, weather, held)
  })

  if motoring_wind(voyage, node) is none {
    if node.helm is :motor(_) { _ = helms.remove(0) }
    return helms
  }

  for heading in [course_to_motor(voyage, node.fix, weather)] + fan {
    // Where the sails give nothing, the engine takes their place. Heaving to is still a choice.
    speed = speed_under(voyage, :steer(heading), weather)
    if speed == 0.0 { helms.retain(helm => helm != :steer(heading)) }

    // At the start, even an engine that's slower than the sails may save drifting through a turn.
    if speed < voyage.yacht.motor.speed or node.parent is none {
      helms.push_unique(:motor(heading))
    }
  }

  helms
}

// Says whether a heading would give next to no way for some seconds, which is a wait in disguise.
// The weather is that for halfway through them.
fn is_in_irons(voyage: Voyage, fix: Fix, helm: Helm, halfway: Weather, seconds: Int) -> Bool {
  is_stalled(voyage, helm, halfway)
    and [0, 2 * seconds].all(held => is_stalled(voyage, helm, weather_ahead(voyage, fix, held)))
}

fn off_the_wind(heading: Heading, eye: F64) -> F64 {
  angle = (F64(heading) - eye).abs()
  min(angle, (360.0 - angle).abs())
}

fn is_stalled(voyage: Voyage, helm: Helm, weather: Weather) -> Bool {
  speed_under(voyage, helm, weather)
    <= stalled_share * voyage.yacht.speed(90.0, weather.wind.length())
}

fn speed_under(voyage: Voyage, helm: Helm, weather: Weather) -> F64 {
  sailing.velocity(voyage.yacht, helm, weather).minus(weather.current).length()
}

fn course_to_motor(voyage: Voyage, fix: Fix, weather: Weather) -> Heading {
  heading_of(course_to_steer(voyage, fix, weather, heading => :motor(heading)))
}

// Returns the bearing to steer for the destination, allowing for the current across the way.
fn course_to_steer(
  voyage: Voyage,
  fix: Fix,
  weather: Weather,
  helm_for: fn(Heading) -> Helm,
) -> F64 {
  bearing = fix.point.offset_to(voyage.goal(fix.point), fix.point.narrowing()).bearing()
  speed = speed_under(voyage, helm_for(heading_of(bearing)), weather)
  set = Vector.toward(bearing).cross(weather.current)
  if set.abs() < speed { bearing - (set / speed).asin().to_degrees() } else { bearing }
}

fn is_approaching(voyage: Voyage, fix: Fix) -> Bool {
  goal = voyage.goal(fix.point)
  goal.offset_to(fix.point, goal.narrowing()).length() <= approach_miles
}
