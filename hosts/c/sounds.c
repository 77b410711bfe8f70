// Plans passages whose way by water leads far from the straight line. Each route has to keep the
// rules when its headings are steered.
//
// With no arguments, it tests that a long sound is sailed in good time in six winds, and that a short
// forecast is spent going round a headland. Otherwise they're the numbers of passages to draw.

#include "waters.h"

// The way is south round one headland, north up a sound, and south again round the other.
static World through_a_sound(double length, double width, double wind_from) {
  World world = waters(200, 120, wind_from);
  add_land(&world, 4, (passage_Position[]){place(-5, -length), place(0, -length), place(0, 220), place(-5, 220)});
  add_land(&world, 4, (passage_Position[]){place(width, -220), place(width + 5, -220), place(width + 5, 0), place(width, 0)});
  world.request.offing = 1, world.request.from = place(-20, 0), world.request.to = place(width + 20, -length);
  return world;
}

static int failures;

static void arrives_within(double hours, double wind_from) {
  char name[48];
  snprintf(name, sizeof name, "a sound with the wind from %g", wind_from);
  World world = through_a_sound(100, 12, wind_from);
  passage_Plan plan = plan_in(&world);
  const passage_Outcome *outcome = &plan.passages.data[0].outcome;
  const passage_Route *route = route_of(outcome);
  EXPECT(route);
  printf("%s: ends after %.2f h, with %d tacks\n", name, hours_at(route->end), (int)route->tacks);
  failures += outcome->kind != passage_Outcome_arrives || hours_at(route->end) > hours || !keeps_the_rules(name, &world, route);
  passage_drop_Plan(&plan);
  free_world(&world);
}

static void a_short_forecast_is_not_wasted(int hours) {
  char name[48];
  snprintf(name, sizeof name, "a forecast of %d hours", hours);
  World world = round_a_headland(hours), later = round_a_headland(48);
  passage_Plan plan = plan_in(&world);
  EXPECT(plan.passages.data[0].outcome.kind == passage_Outcome_outlasts_forecast);
  const passage_Route *part = &plan.passages.data[0].outcome.outlasts_forecast;
  EXPECT(fabs(part->miles_to_go - great_circle_miles(part->end.position, world.request.to)) <= ROUNDING_MILES);

  later.request.from = part->end.position, later.departure = part->end.time, later.tack = part->legs.data[part->legs.size - 1].tack;
  passage_Outcome rest = replan_in(&later);
  EXPECT(rest.kind == passage_Outcome_arrives);
  printf("%s: is hove to for %.2f h, and arrives at hour %.2f\n", name, hours_idle(part), hours_at(rest.arrives.end));
  failures += hours_idle(part) > 0 || hours_at(rest.arrives.end) > 26.6;
  failures += !keeps_the_rules(name, &world, part) || !keeps_the_rules(name, &later, &rest.arrives);
  passage_drop_Outcome(&rest);
  passage_drop_Plan(&plan);
  free_world(&world), free_world(&later);
}

static passage_Position turned(double degrees, double east, double north) {
  double angle = degrees * RADIANS;
  return place(east * cos(angle) + north * sin(angle), north * cos(angle) - east * sin(angle));
}

// Two or three headlands overlap, from each side in turn. `stops` gets a place off the tip of each,
// and then the destination. The wind is within 20 degrees of blowing along the sounds.
static World among_headlands(int seed, passage_Position *stops) {
  srand48(seed);
  double bearing = drawn(0, 360), half = drawn(35, 55), east = -20, side = drand48() < 0.5 ? 1 : -1;
  World world = waters(200, 144, bearing + (side < 0 ? 180 : 0) + drawn(-20, 20));
  world.request.offing = (double[]){1, 0.3, 2}[seed % 3], world.request.from = turned(bearing, east - 15, side * half);
  for (int i = 0; i < 2 + seed % 2; i++, side = -side) {
    double thickness = drawn(0, 6), tip = -side * half, root = side * 300;
    add_land(&world, 4, (passage_Position[]){turned(bearing, east, tip), turned(bearing, east + thickness, tip),
                                             turned(bearing, east + thickness, root), turned(bearing, east, root)});
    stops[i] = turned(bearing, east + thickness / 2, tip - side * (world.request.offing + 1.2));
    east += thickness + drawn(8, 16);
  }
  stops[world.coast_count] = world.request.to = turned(bearing, east + 5, -side * half);
  return world;
}

// Returns the hour that the boat arrives, if it does.
static double hour_of_arrival(const char *name, const World *world) {
  passage_Plan plan = plan_in(world);
  const passage_Outcome *outcome = &plan.passages.data[0].outcome;
  failures += !route_of(outcome) || !keeps_the_rules(name, world, route_of(outcome));
  double hour = outcome->kind == passage_Outcome_arrives ? hours_at(outcome->arrives.end) : INFINITY;
  passage_drop_Plan(&plan);
  return hour;
}

static void asking_once_is_as_good_as_asking_in_parts(int seed) {
  char name[32];
  snprintf(name, sizeof name, "passage %d", seed);
  passage_Position stops[4];
  World world = among_headlands(seed, stops);
  double whole = hour_of_arrival(name, &world), in_parts = 0;
  for (size_t i = 0; i <= world.coast_count; i++) {
    world.request.to = stops[i];
    in_parts = hour_of_arrival(name, &world);
    EXPECT(isfinite(in_parts));
    world.request.from = stops[i], world.departure = TONIGHT + lround(in_parts * HOUR);
  }
  printf("%s: takes %.2f h, and %.2f in parts\n", name, whole, in_parts);
  failures += whole > 1.05 * in_parts;
  free_world(&world);
}

int main(int argc, char **argv) {
  for (int i = 1; i < argc; i++) asking_once_is_as_good_as_asking_in_parts(atoi(argv[i]));
  if (argc == 1) {
    arrives_within(66.4, 350);
    arrives_within(63.8, 340);
    arrives_within(67.0, 0);
    arrives_within(66.6, 5);
    arrives_within(64.3, 15);
    arrives_within(46.7, 270);
    a_short_forecast_is_not_wasted(6);
    a_short_forecast_is_not_wasted(10);
    a_short_forecast_is_not_wasted(18);
  }
  return failures > 0;
}
