// Steers routes that are easily made wrong: beside quays, past headlands, through a strait, in sharp
// wind shifts, and after a replan on the wrong tack. It also times plain passages in open water.
// Places are in miles east and north of 0°N 0°E.

#include "skipper.h"

static passage_Position place(double east, double north) { return (passage_Position){north / 60, east / 60}; }

static void add_rectangle(World *world, double west, double south, double east, double north) {
  add_land(world, 4, (passage_Position[]){place(west, south), place(east, south), place(east, north), place(west, north)});
}

// It reaches down from 5 miles north to a tip.
static void add_headland(World *world, double east, double north, double half_width) {
  add_land(world, 3, (passage_Position[]){place(east - half_width, 5), place(east, north), place(east + half_width, 5)});
}

static double early_wind, late_wind;

static passage_Flow shifting_wind(double hour, double latitude, double longitude) {
  (void)latitude, (void)longitude;
  return toward(180 + (hour <= 2 ? early_wind : late_wind), 14);
}

static passage_Flow swinging_wind(double hour, double latitude, double longitude) {
  (void)latitude, (void)longitude;
  return toward(180 + (lround(4 * hour) % 2 ? late_wind : early_wind), 14);
}

// Thirty miles to the east, in a wind that's from one bearing until hour 2 and then from another.
static World eastward(double early, double late, int frames_per_hour, double offing) {
  early_wind = early, late_wind = late;
  passage_Grid grid = {.south = -1, .north = 1, .west = -1, .east = 1, .start = TONIGHT, .end = TONIGHT + 12 * HOUR,
                       .rows = 2, .columns = 2, .frames = 12 * frames_per_hour + 1};
  return (World){.wind = filled(grid, shifting_wind), .departure = TONIGHT,
                 .request = {.from = place(0, 0), .to = place(30, 0), .max_wind = 25, .offing = offing}};
}

static World past_a_headland_to_a_quay(double early, double late, double east, double north) {
  World world = eastward(early, late, 1, 2);
  add_rectangle(&world, 30.02, -1, 31, 1);
  add_headland(&world, east, north, 1);
  return world;
}

static World from_a_quay_past_a_headland(void) {
  World world = eastward(0, 0, 1, 1);
  add_rectangle(&world, -1, -1, -0.02, 1);
  add_headland(&world, 1.5, -0.5, 0.25);
  return world;
}

// The wind swings to and fro by 90 degrees, in every frame of 15 minutes.
static World in_a_swinging_wind(double bearing, int64_t delay) {
  World world = eastward(bearing, bearing + 90, 4, 0.5);
  free(world.wind.flows.data);
  world.wind = filled(world.wind, swinging_wind);
  world.request.to = place(20, 0);
  world.departure += delay;
  return world;
}

// In a day of that, the first search's small errors add up to too much, and it has to be made again.
static World a_day_in_a_swinging_wind(void) {
  World world = in_a_swinging_wind(120, 616);
  free(world.wind.flows.data);
  world.wind.end = TONIGHT + 48 * HOUR, world.wind.frames = 48 * 4 + 1;
  world.wind.west = world.wind.south = -3, world.wind.east = world.wind.north = 3;
  world.wind = filled(world.wind, swinging_wind);
  world.request.to = place(110, 0);
  return world;
}

static passage_Flow turning_tide(double hour, double latitude, double longitude) {
  (void)latitude, (void)longitude;
  return toward(10, 1.5 * sin(2 * M_PI * hour / 12.42));
}

// Each berth is two feet from its quay, and a tide sets along them.
static World from_quay_to_quay(double bearing) {
  World world = eastward(bearing, bearing + 90, 4, 0.5);
  world.current = filled(world.wind, turning_tide);
  world.request.to = place(15, 0);
  add_rectangle(&world, -1, -1, -0.0003, 1);
  add_rectangle(&world, 15.0003, -1, 16, 1);
  return world;
}

static int failures;

static void arrives_within(double hours, const char *name, World world) {
  passage_Plan plan = plan_in(&world);
  EXPECT(plan.passages.data[0].outcome.kind == passage_Outcome_arrives);
  const passage_Route *route = &plan.passages.data[0].outcome.arrives;
  failures += !keeps_the_rules(name, &world, route);
  EXPECT(route->end.time - world.departure <= hours * HOUR);
  passage_drop_Plan(&plan);
  free_world(&world);
}

// The boat is on the wrong tack in a tide, so its route has to begin with a turn, and drift through it.
static void replans_with_a_turn(double wind, passage_Tack tack, passage_Turn turn) {
  World world = eastward(wind, wind, 1, 0.5);
  world.current = filled(world.wind, turning_tide);
  world.request.to = place(5, 0);
  world.departure += HOUR + 77;
  world.tack = (passage_TackOrNone){true, tack};
  passage_Outcome outcome = replan_in(&world);
  EXPECT(outcome.kind == passage_Outcome_arrives);
  const passage_Route *route = &outcome.arrives;
  EXPECT(route->legs.data[0].turn.is_some && route->legs.data[0].turn.value == turn);
  EXPECT(!steer(&world, route).was_on_wrong_tack);
  failures += !keeps_the_rules("a replan on the wrong tack", &world, route);
  passage_drop_Outcome(&outcome);
  free_world(&world);
}

// The tip is more than half a mile from both ends.
static void gives_the_headland_room(World world, passage_Position tip) {
  passage_Plan plan = plan_in(&world);
  passage_WaypointList track = route_of(&plan.passages.data[0].outcome)->track;
  double least = INFINITY;
  for (size_t i = 1; i < track.size; i++)
    for (int part = 0; part <= 1000; part++)
      least = fmin(least, great_circle_miles(tip, part_way(track.data[i - 1].position, track.data[i].position, part / 1000.0)));
  if (least < 0.0999) failures++, printf("the track passes %.3f miles from a headland\n", least);
  passage_drop_Plan(&plan);
  free_world(&world);
}

static void goes_straight_through_a_strait(void) {
  World world = eastward(0, 0, 1, 0.1);
  add_rectangle(&world, 10, 0.2, 16, 70);
  add_rectangle(&world, 10, -70, 16, -0.2);
  passage_Plan plan = plan_in(&world);
  EXPECT(plan.passages.data[0].outcome.kind == passage_Outcome_arrives);
  const passage_Route *route = &plan.passages.data[0].outcome.arrives;
  failures += !keeps_the_rules("a strait", &world, route);
  EXPECT(route->legs.data[0].helm.kind == passage_Helm_steer && route->legs.data[0].helm.steer == 90);
  EXPECT(route->legs.data[0].to.position.longitude > place(16, 0).longitude);
  EXPECT(llabs(route->end.time - (TONIGHT + 4 * HOUR + 17 * 60)) <= 60);
  passage_drop_Plan(&plan);
  free_world(&world);
}

// Care near land mustn't slow a passage in open water by more than 1%. These are the seconds to beat,
// with the wind from every 30 degrees.
static void loses_no_time_in_open_water(void) {
  static const double steady[] = {15429, 16615, 23488, 27148, 23523, 16615, 15429, 15205, 17143, 19490, 17143, 15205};
  static const double veering[] = {21040, 19594, 19281, 19735, 17696, 16563, 17286, 16618, 16699, 17457, 16603, 17421};
  for (size_t i = 0; i < COUNT(steady); i++) {
    arrives_within(1.01 * steady[i] / HOUR, "a steady wind in open water", eastward(30 * i, 30 * i, 1, 0.5));
    arrives_within(1.01 * veering[i] / HOUR, "a veering wind in open water", eastward(30 * i, 30 * i + 90, 1, 0.5));
  }
}

int main(void) {
  arrives_within(7, "a backing wind off a long headland", past_a_headland_to_a_quay(225, 135, 28, -2));
  arrives_within(7, "a veering wind off a short headland", past_a_headland_to_a_quay(45, 135, 28, -1));
  arrives_within(7, "a beat up to a quay", past_a_headland_to_a_quay(165, 75, 27, -1));
  arrives_within(5, "a sharp shift in open water", eastward(120, 210, 4, 0.5));
  arrives_within(5, "a headland near the start", from_a_quay_past_a_headland());
  gives_the_headland_room(from_a_quay_past_a_headland(), place(1.5, -0.5));
  gives_the_headland_room(past_a_headland_to_a_quay(225, 135, 28, -2), place(28, -2));
  goes_straight_through_a_strait();
  replans_with_a_turn(50, passage_Tack_starboard, passage_Turn_tack);
  replans_with_a_turn(160, passage_Tack_port, passage_Turn_tack);
  replans_with_a_turn(330, passage_Tack_starboard, passage_Turn_gybe);
  replans_with_a_turn(220, passage_Tack_port, passage_Turn_gybe);
  loses_no_time_in_open_water();
  arrives_within(48, "a day in a swinging wind", a_day_in_a_swinging_wind());

  for (int bearing = 0; bearing < 360; bearing += 30) {
    char name[64];
    for (int shift = -90; shift <= 90; shift += 180) {
      snprintf(name, sizeof name, "a shift of %d degrees from %d", shift, bearing);
      arrives_within(9, name, eastward(bearing, bearing + shift, 4, 0.5));
    }
    snprintf(name, sizeof name, "a wind that swings from %d", bearing);
    arrives_within(11, name, in_a_swinging_wind(bearing, 7 * bearing + 1));
    snprintf(name, sizeof name, "from quay to quay in a wind from %d", bearing);
    arrives_within(6, name, from_quay_to_quay(bearing));
  }

  return failures > 0;
}
