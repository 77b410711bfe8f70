// A skipper who steers a route's headings second by second, with no position fixes, and measures its
// track against the chart. It's written from README.md, and shares no code with the library.
#ifndef SKIPPER_H
#define SKIPPER_H

#include "invented.h"
#include "testing.h"

// The library rounds each position to a millionth of a degree.
#define ROUNDING_MILES 0.0001

// A wind of just 14 knots is a hair over that once it has been split into two floats. So the library
// lets each wind off this much.
#define ROUNDING_KNOTS 0.0001

// With no frames of current, the water is still.
typedef struct {
  passage_Grid wind, current;
  passage_Coast coasts[8];
  size_t coast_count;
  passage_Request request;
  int64_t departure;

  // The tack that the boat is on then, if it's already under way.
  passage_TackOrNone tack;
} World;

static inline void add_land(World *world, size_t count, const passage_Position *corners) {
  passage_Position *points = allocate(count, sizeof *points);
  for (size_t i = 0; i < count; i++) points[i] = corners[i];
  world->coasts[world->coast_count++] = (passage_Coast){{points, count, 0}};
}

static inline void free_world(World *world) {
  free(world->wind.flows.data);
  free(world->current.flows.data);
  for (size_t i = 0; i < world->coast_count; i++) free(world->coasts[i].points.data);
}

static inline passage_Sea sea_of(const World *world) {
  passage_GridOrNone current = {world->current.frames > 0, world->current};
  passage_SeaOrSeaFault sea = passage_Sea_new(&world->wind, current, (passage_CoastSlice){world->coasts, world->coast_count});
  EXPECT(sea.kind == passage_SeaOrSeaFault_ok);
  return sea.ok;
}

// The caller drops the plan.
static inline passage_Plan plan_in(const World *world) {
  passage_Sea sea = sea_of(world);
  passage_PlanOrProblem plan =
      passage_plan(&sea, &sloop, &world->request, (passage_IntSlice){&world->departure, 1}, keep_going, NULL);
  EXPECT(plan.kind == passage_PlanOrProblem_ok);
  passage_drop_Sea(&sea);
  return plan.ok;
}

// The caller drops the outcome.
static inline passage_Outcome replan_in(const World *world) {
  passage_Sea sea = sea_of(world);
  passage_OutcomeOrProblem outcome =
      passage_replan(&sea, &sloop, &world->request, world->departure, world->tack, keep_going, NULL);
  EXPECT(outcome.kind == passage_OutcomeOrProblem_ok);
  passage_drop_Sea(&sea);
  return outcome.ok;
}

static inline const passage_Route *route_of(const passage_Outcome *outcome) {
  if (outcome->kind == passage_Outcome_arrives) return &outcome->arrives;
  return outcome->kind == passage_Outcome_outlasts_forecast ? &outcome->outlasts_forecast : NULL;
}

typedef struct { double east, north, strength; } Sample;

// Returns after how many columns a grid comes round to its first, or 0 if it has edges.
static inline int64_t columns_in_a_circle(const passage_Grid *grid) {
  double count = 360 / (grid->east - grid->west) * (grid->columns - 1);
  return fabs(count - round(count)) < 0.01 && round(count) <= grid->columns ? round(count) : 0;
}

static inline Sample sample(const passage_Grid *grid, double time, passage_Position at) {
  if (grid->frames == 0) return (Sample){0};
  int64_t circle = columns_in_a_circle(grid);
  double middle = circle ? grid->west + 180 : (grid->west + grid->east) / 2;
  at.longitude = middle + remainder(at.longitude - middle, 360);
  double place[3] = {(time - grid->start) / (grid->end - grid->start) * (grid->frames - 1),
                     (at.latitude - grid->south) / (grid->north - grid->south) * (grid->rows - 1),
                     (at.longitude - grid->west) / (grid->east - grid->west) * (grid->columns - 1)};
  int64_t sizes[3] = {grid->frames, grid->rows, grid->columns};
  Sample sum = {0};
  for (int corner = 0; corner < 8; corner++) {
    int64_t index = 0;
    double weight = 1;
    for (int axis = 0; axis < 3; axis++) {
      bool is_round = axis == 2 && circle;
      int64_t node = fmax(0, fmin(floor(place[axis]), is_round ? circle - 1 : sizes[axis] - 2)) + (corner >> axis & 1);
      weight *= 1 - fabs(place[axis] - node);
      index = index * sizes[axis] + (is_round ? node % circle : node);
    }
    passage_Flow flow = grid->flows.data[index];
    sum.east += weight * flow.east;
    sum.north += weight * flow.north;
    sum.strength += weight * hypot(flow.east, flow.north);
  }
  return sum;
}

static inline double interpolate(const double *keys, const double *values, size_t count, double key) {
  if (key <= keys[0]) return values[0];
  for (size_t i = 1; i < count; i++)
    if (key <= keys[i])
      return values[i - 1] + (values[i] - values[i - 1]) * (key - keys[i - 1]) / (keys[i] - keys[i - 1]);
  return values[count - 1];
}

static inline double boat_speed(double angle, double wind) {
  double speeds[COUNT(sloop_winds)];
  for (size_t row = 0; row < COUNT(speeds); row++)
    speeds[row] = interpolate(sloop_angles, sloop_speeds + row * COUNT(sloop_angles), COUNT(sloop_angles), angle);
  double pinching = fmax(0, fmin(1, 1 - (sloop_angles[0] - angle) / 10));
  return interpolate(sloop_winds, speeds, COUNT(speeds), wind) * pinching * fmin(1, wind / sloop_winds[0]);
}

static inline double side(passage_Position a, passage_Position b, passage_Position p) {
  return (b.longitude - a.longitude) * (p.latitude - a.latitude) -
         (b.latitude - a.latitude) * (p.longitude - a.longitude);
}

static inline bool crosses_land(const World *world, passage_Position from, passage_Position to) {
  for (size_t c = 0; c < world->coast_count; c++) {
    passage_PositionList points = world->coasts[c].points;
    double circles = 360 * round((points.data[0].longitude - from.longitude) / 360);
    from.longitude += circles, to.longitude += circles;
    for (size_t i = 0; i < points.size; i++) {
      passage_Position a = points.data[i], b = points.data[(i + 1) % points.size];
      if (side(a, b, from) * side(a, b, to) < 0 && side(from, to, a) * side(from, to, b) <= 0) return true;
    }
  }
  return false;
}

static inline double miles_between(passage_Position a, passage_Position b) {
  return 60 * hypot(remainder(a.longitude - b.longitude, 360) * cos(a.latitude * RADIANS), a.latitude - b.latitude);
}

typedef struct {
  bool went_aground, was_on_wrong_tack, had_a_wrong_turn;
  double most_wind, most_wind_under_engine;

  // The most by which the wind passes its leg's `peak_wind`.
  double over_a_peak;

  // The furthest that the boat is from the end of a leg, at the time that was promised for it.
  double stray;

  // The most seconds on end for which the wind is over a side that isn't the leg's tack.
  int64_t overdue;
} Log;

// `angle` is the wind's, off the bow to starboard. It counts from 3 degrees, give or take one.
static inline bool is_over_the_other_side(double angle, passage_TackOrNone tack) {
  if (fabs(angle) <= 4 || fabs(angle) >= 176) return false;
  return !tack.is_some || tack.value != (angle > 0 ? passage_Tack_starboard : passage_Tack_port);
}

// A leg begins with a turn just when it changes the boat's tack. That's a tack if the wind is then
// forward of the beam, and a gybe otherwise. Within a degree of the beam, either will do. Under
// engine the boat has no tack, so there's no turn then or just after.
static inline bool has_the_right_turn(const World *world, const passage_Leg *leg, passage_TackOrNone before) {
  if (leg->helm.kind == passage_Helm_motor) return !leg->tack.is_some && !leg->turn.is_some;
  if (!before.is_some) return !leg->turn.is_some;
  if (!leg->tack.is_some) return false;
  if (leg->tack.value == before.value) return !leg->turn.is_some;
  if (!leg->turn.is_some || leg->helm.kind != passage_Helm_steer) return false;

  passage_Position at = leg->from.position;
  Sample wind = sample(&world->wind, leg->from.time, at), current = sample(&world->current, leg->from.time, at);
  double eye = atan2(current.east - wind.east, current.north - wind.north) / RADIANS;
  double angle = fabs(remainder(eye - leg->helm.steer, 360));
  return leg->turn.value == passage_Turn_tack ? angle < 91 : angle > 89;
}

static inline Log steer(const World *world, const passage_Route *route) {
  passage_Position at = world->request.from;
  int64_t time = world->departure, last_trimmed = time;
  Log log = {0};
  EXPECT(route->start.time == time);
  for (size_t i = 0; i < route->legs.size; i++) {
    const passage_Leg *leg = &route->legs.data[i];
    EXPECT(leg->from.time == time);
    log.had_a_wrong_turn |= !has_the_right_turn(world, leg, i == 0 ? world->tack : leg[-1].tack);
    int64_t under_way = time;
    if (leg->turn.is_some) under_way += leg->turn.value == passage_Turn_tack ? sloop.tack_seconds : sloop.gybe_seconds;

    for (; time < leg->to.time; time++) {
      Sample wind = sample(&world->wind, time + 0.5, at), ground = sample(&world->current, time + 0.5, at);
      if (leg->helm.kind == passage_Helm_steer && time >= under_way) {
        double east = wind.east - ground.east, north = wind.north - ground.north;
        double angle = remainder(atan2(-east, -north) / RADIANS - leg->helm.steer, 360);
        double speed = boat_speed(fabs(angle), hypot(east, north));
        if (speed > 1 && fabs(angle) < 160) log.was_on_wrong_tack |= is_over_the_other_side(angle, leg->tack);
        // A dead calm is over neither side.
        if (hypot(east, north) == 0 || !is_over_the_other_side(angle, leg->tack)) last_trimmed = time;
        ground.east += speed * sin(leg->helm.steer * RADIANS);
        ground.north += speed * cos(leg->helm.steer * RADIANS);
      } else {
        last_trimmed = time;
      }
      if (leg->helm.kind == passage_Helm_motor) {
        ground.east += world->request.engine.value.speed * sin(leg->helm.motor * RADIANS);
        ground.north += world->request.engine.value.speed * cos(leg->helm.motor * RADIANS);
        log.most_wind_under_engine = fmax(log.most_wind_under_engine, wind.strength);
      }
      if (time - last_trimmed > log.overdue) log.overdue = time - last_trimmed;

      passage_Position next = {at.latitude + ground.north / HOUR / 60,
                               at.longitude + ground.east / HOUR / 60 / cos(at.latitude * RADIANS)};
      log.went_aground |= crosses_land(world, at, next);
      log.most_wind = fmax(log.most_wind, wind.strength);
      log.over_a_peak = fmax(log.over_a_peak, wind.strength - leg->peak_wind);
      at = next;
    }
    log.stray = fmax(log.stray, miles_between(at, leg->to.position));
  }

  EXPECT(time == route->end.time && time <= world->wind.end);
  return log;
}

static inline double great_circle_miles(passage_Position a, passage_Position b) {
  double north = sin((b.latitude - a.latitude) * RADIANS / 2), east = sin((b.longitude - a.longitude) * RADIANS / 2);
  return 120 / RADIANS * asin(sqrt(north * north + east * east * cos(a.latitude * RADIANS) * cos(b.latitude * RADIANS)));
}

static inline passage_Position part_way(passage_Position a, passage_Position b, double share) {
  return (passage_Position){a.latitude + share * (b.latitude - a.latitude),
                            a.longitude + share * remainder(b.longitude - a.longitude, 360)};
}

static inline double miles_from_land(const World *world, passage_Position at) {
  double least = INFINITY, narrowing = cos(at.latitude * RADIANS);
  for (size_t c = 0; c < world->coast_count; c++) {
    passage_PositionList points = world->coasts[c].points;
    for (size_t i = 0; i < points.size; i++) {
      passage_Position a = points.data[i], b = points.data[(i + 1) % points.size];
      double east = (b.longitude - a.longitude) * narrowing, north = b.latitude - a.latitude;
      double along = remainder(at.longitude - a.longitude, 360) * narrowing * east + (at.latitude - a.latitude) * north;
      passage_Position nearest = part_way(a, b, fmax(0, fmin(1, along / (east * east + north * north))));
      if (60 * fabs(nearest.latitude - at.latitude) < least) least = fmin(least, great_circle_miles(at, nearest));
    }
  }
  return least;
}

// Returns the most by which any place on the track is nearer to land than it may be.
static inline double offing_lost(const World *world, const passage_Route *route) {
  const passage_Request *asked = &world->request;
  double start_room = miles_from_land(world, asked->from), end_room = miles_from_land(world, asked->to), lost = 0;
  for (size_t i = 1; i < route->track.size; i++) {
    passage_Position a = route->track.data[i - 1].position, b = route->track.data[i].position;
    double length = great_circle_miles(a, b);
    if (miles_from_land(world, a) > asked->offing + 2 * length) continue;

    for (int parts = 1 + length / 0.005, part = 0; part <= parts; part++) {
      passage_Position at = part_way(a, b, (double)part / parts);
      double sailed = great_circle_miles(at, asked->from), left = great_circle_miles(at, asked->to);
      double offing = asked->offing;
      if (sailed <= 2 * asked->offing) offing = fmin(offing, start_room / 2);
      if (left <= 2 * asked->offing) offing = fmin(offing, end_room / 2);
      if (sailed > 0.5 && left > 0.5) offing = fmax(offing, 0.1);
      if (sailed < asked->pilotage.start || left < asked->pilotage.destination) offing = fmin(offing, 0.1);
      lost = fmax(lost, offing - miles_from_land(world, at));
    }
  }
  return lost;
}

// The legs' miles are the track's, and the route's totals and its most wind are the legs'.
static inline bool adds_up(const passage_Route *route) {
  const passage_Waypoint *fix = route->track.data, *last = fix + route->track.size - 1;
  double miles = 0, peak_wind = 0;
  int64_t tacks = 0, gybes = 0;
  for (size_t i = 0; i < route->legs.size; i++) {
    const passage_Leg *leg = &route->legs.data[i];
    double along_track = 0;
    for (; fix < last && fix->time < leg->to.time; fix++) along_track += great_circle_miles(fix->position, fix[1].position);
    if (fabs(leg->miles - along_track) > ROUNDING_MILES) return false;

    miles += leg->miles, peak_wind = fmax(peak_wind, leg->peak_wind);
    tacks += leg->turn.is_some && leg->turn.value == passage_Turn_tack;
    gybes += leg->turn.is_some && leg->turn.value == passage_Turn_gybe;
  }
  return fabs(route->miles - miles) <= ROUNDING_MILES && route->roughest.peak_wind == peak_wind &&
         route->tacks == tacks && route->gybes == gybes;
}

// The motored legs add up to the route's figure, and are within the engine's fuel and wind. Only the
// last run may be under ten minutes.
static inline bool spares_the_engine(const World *world, const passage_Route *route, Log log) {
  passage_Engine engine = world->request.engine.is_some ? world->request.engine.value : (passage_Engine){0};
  int64_t total = 0, run = 0;
  for (size_t i = 0; i < route->legs.size; i++) {
    const passage_Leg *leg = &route->legs.data[i];
    if (leg->helm.kind != passage_Helm_motor) {
      if (0 < run && run < 600) return false;
      run = 0;
      continue;
    }
    if (leg->peak_wind > engine.max_wind) return false;
    run += leg->to.time - leg->from.time, total += leg->to.time - leg->from.time;
  }
  return total == route->engine_seconds && total <= engine.fuel_seconds &&
         log.most_wind_under_engine <= engine.max_wind + ROUNDING_KNOTS;
}

// Prints each rule that a route breaks.
static inline bool keeps_the_rules(const char *name, const World *world, const passage_Route *route) {
  Log log = steer(world, route);
  bool kept = true;
  if (log.went_aground) kept = false, printf("%s: goes aground\n", name);
  if (log.most_wind > world->request.max_wind) kept = false, printf("%s: meets %.2f knots\n", name, log.most_wind);
  if (log.over_a_peak > ROUNDING_KNOTS) kept = false, printf("%s: passes a leg's peak by %g knots\n", name, log.over_a_peak);
  if (log.had_a_wrong_turn) kept = false, printf("%s: has a wrong turn, or lacks one\n", name);
  if (log.overdue > fmax(sloop.tack_seconds, sloop.gybe_seconds))
    kept = false, printf("%s: is on the wrong tack for %d seconds\n", name, (int)log.overdue);
  if (log.stray > 0.05) kept = false, printf("%s: strays %.3f miles\n", name, log.stray);
  if (!adds_up(route)) kept = false, printf("%s: has figures that don't add up\n", name);
  if (!spares_the_engine(world, route, log)) kept = false, printf("%s: misuses the engine\n", name);
  double lost = offing_lost(world, route);
  if (lost > ROUNDING_MILES) kept = false, printf("%s: comes %.4f miles inside its offing\n", name, lost);
  return kept;
}

#endif
