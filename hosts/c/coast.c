// Draws passages between anchorages on a ragged, tidal coast, while a front passes. Each route has
// to keep the rules when its headings are steered. So does one that's replanned late in the passage.
//
// Its arguments are how many passages to draw, how many of those to try with an engine too, and how
// many with pilotage.

#include "skipper.h"

enum { SHORE_POINTS = 61 };

static passage_Position middle;

// The front passes the middle at `hour`, and `width` is in miles.
static struct { double bearing, knots, hour, width, from, shift, breeze, squall; } front;
static struct { double bearing, knots, phase; } stream;

static passage_Position place(double east, double north) {
  return (passage_Position){middle.latitude + north / 60, middle.longitude + east / 60 / cos(middle.latitude * RADIANS)};
}

static double miles_toward(double bearing, double latitude, double longitude) {
  return 60 * ((latitude - middle.latitude) * cos(bearing * RADIANS) +
               (longitude - middle.longitude) * cos(middle.latitude * RADIANS) * sin(bearing * RADIANS));
}

static passage_Flow frontal_wind(double hour, double latitude, double longitude) {
  double behind = (hour - front.hour) * front.knots - miles_toward(front.bearing, latitude, longitude);
  double along = miles_toward(front.bearing + 90, latitude, longitude);
  double squall = front.squall * exp(-pow(behind / 10, 2)) * (1 + sin(along / 6)) / 2;
  return toward(front.from + 180 + front.shift * (1 + tanh(behind / front.width)) / 2, front.breeze + squall);
}

static passage_Flow coastal_tide(double hour, double latitude, double longitude) {
  double east = miles_toward(90, latitude, longitude), north = miles_toward(0, latitude, longitude);
  double springs = stream.knots * (1 + 0.4 * sin(east / 3 + north / 5));
  return toward(stream.bearing + 25 * sin(east / 4), springs * sin(2 * M_PI * hour / 12.42 + stream.phase));
}

// Returns a place that's from 4 yards to half a mile off one of the shore's edges.
static passage_Position anchorage(double (*shore)[2], int edge) {
  double east = shore[edge + 1][0] - shore[edge][0], north = shore[edge + 1][1] - shore[edge][1];
  double share = drawn(0.2, 0.8), off = 0.002 * pow(250, drand48()) / hypot(east, north);
  return place(shore[edge][0] + share * east + off * north, shore[edge][1] + share * north - off * east);
}

// The mainland is to the north, with three islets off it. The wind's frames take turns to be an
// hour and 15 minutes apart.
static World coastal_world(int seed) {
  srand48(seed);
  middle = (passage_Position){(double[]){0, 50, -62}[seed % 3], -4};
  front.bearing = drawn(0, 360), front.knots = drawn(8, 30), front.hour = drawn(0.3, 4), front.width = drawn(0.5, 6);
  front.from = drawn(0, 360), front.shift = drawn(60, 120);
  if (drand48() < 0.5) front.shift *= -1;
  front.breeze = drawn(8, 19), front.squall = drawn(0, 9);
  stream.bearing = drawn(70, 110), stream.knots = drawn(0.3, 2), stream.phase = drawn(0, 2 * M_PI);

  passage_Position low = place(-30, -20), high = place(30, 10);
  passage_Grid grid = {.south = low.latitude, .north = high.latitude, .west = low.longitude, .east = high.longitude,
                       .start = TONIGHT, .end = TONIGHT + 16 * HOUR, .rows = 16, .columns = 31, .frames = 17};
  World world = {.current = filled(grid, coastal_tide), .departure = TONIGHT + lrand48() % HOUR, .coast_count = 4};
  if (seed % 2) grid.frames = 65;
  world.wind = filled(grid, frontal_wind);

  double shore[SHORE_POINTS][2], phase = drawn(0, 2 * M_PI);
  passage_Position *points = allocate(SHORE_POINTS + 2, sizeof *points);
  for (int i = 0; i < SHORE_POINTS; i++) {
    shore[i][0] = 1.1 * (i - 30) + drawn(-0.3, 0.3);
    shore[i][1] = 1.2 * sin(i / 3.0 + phase) + drawn(-0.5, 0.5);
    if (drand48() < 0.12) shore[i][1] -= drawn(1, 3);
    points[i] = place(shore[i][0], shore[i][1]);
  }
  points[SHORE_POINTS] = place(35, 15), points[SHORE_POINTS + 1] = place(-35, 15);
  world.coasts[0] = (passage_Coast){{points, SHORE_POINTS + 2, 0}};
  for (size_t i = 1; i < world.coast_count; i++) {
    double north = drawn(-10, -7), east = drawn(-15, 15);
    passage_Position islet = place(east, north);
    world.coasts[i] = island(islet.latitude, islet.longitude, drawn(0.1, 0.8), 12);
  }

  int west = 18 + lrand48() % 9, east = 33 + lrand48() % 9, is_eastward = drand48() < 0.5;
  world.request.max_wind = 25, world.request.offing = (double[]){0.1, 0.25, 0.5, 1, 2}[seed % 5];
  world.request.from = anchorage(shore, is_eastward ? west : east);
  world.request.to = anchorage(shore, is_eastward ? east : west);
  return world;
}

static int failures, replans, replans_that_arrive, opening_turns;

// Three quarters of the way along its track, the boat is on either tack, whichever was planned.
static void replan_late(int seed, World world, const passage_Route *planned) {
  passage_Waypoint fix = planned->track.data[3 * planned->track.size / 4];
  world.request.from = fix.position, world.departure = fix.time;
  world.tack = (passage_TackOrNone){true, seed / 2 % 2 ? passage_Tack_port : passage_Tack_starboard};

  char name[48];
  snprintf(name, sizeof name, "passage %d, replanned", seed);
  passage_Outcome outcome = replan_in(&world);
  const passage_Route *route = route_of(&outcome);
  replans++, replans_that_arrive += outcome.kind == passage_Outcome_arrives;
  if (route) failures += !keeps_the_rules(name, &world, route), opening_turns += route->legs.data[0].turn.is_some;
  passage_drop_Outcome(&outcome);
}

static int motored;

// An engine may be slower than the sails, or have only minutes of fuel. It still costs the boat nothing.
static void try_an_engine(int seed, World world, const passage_Outcome *sailed) {
  double speed = drawn(2, 12), hours = 0.05 * pow(100, drand48()), max_wind = drawn(8, 28);
  world.request.engine = (passage_EngineOrNone){true, {speed, hours * HOUR, max_wind}};

  char name[48];
  snprintf(name, sizeof name, "passage %d, with an engine", seed);
  passage_Plan plan = plan_in(&world);
  const passage_Outcome *outcome = &plan.passages.data[0].outcome;
  const passage_Route *route = route_of(outcome);
  if (route) failures += !keeps_the_rules(name, &world, route), motored += route->engine_seconds > 0;
  if (sailed->kind == passage_Outcome_arrives) {
    EXPECT(outcome->kind == passage_Outcome_arrives);
    EXPECT(route->engine_seconds > 0 ? route->end.time < sailed->arrives.end.time : route->end.time == sailed->arrives.end.time);
  }
  passage_drop_Plan(&plan);
}

static int piloted_sooner;

// Every third boat has an engine. The replan is given the same request, as a plotter would.
static void try_pilotage(int seed, World world, const passage_Outcome *usual) {
  world.request.pilotage.start = drawn(0, 10), world.request.pilotage.destination = drawn(0, 10);
  world.request.engine = (passage_EngineOrNone){seed % 3 == 1, {6, 2 * HOUR, 20}};

  char name[48];
  snprintf(name, sizeof name, "passage %d, with pilotage", seed);
  passage_Plan plan = plan_in(&world);
  const passage_Outcome *outcome = &plan.passages.data[0].outcome;
  if (route_of(outcome)) failures += !keeps_the_rules(name, &world, route_of(outcome));
  if (usual->kind == passage_Outcome_arrives) {
    EXPECT(outcome->kind == passage_Outcome_arrives);
    piloted_sooner += !world.request.engine.is_some && outcome->arrives.end.time < usual->arrives.end.time;
    replan_late(seed, world, &outcome->arrives);
  }
  passage_drop_Plan(&plan);
}

int main(int argc, char **argv) {
  EXPECT(argc == 4);
  int passages = atoi(argv[1]), with_engines = atoi(argv[2]), with_pilotage = atoi(argv[3]), arrivals = 0;
  for (int seed = 0; seed < passages; seed++) {
    char name[32];
    snprintf(name, sizeof name, "passage %d", seed);
    World world = coastal_world(seed);
    passage_Plan plan = plan_in(&world);
    const passage_Outcome *outcome = &plan.passages.data[0].outcome;
    arrivals += outcome->kind == passage_Outcome_arrives;
    if (route_of(outcome)) failures += !keeps_the_rules(name, &world, route_of(outcome));
    if (outcome->kind == passage_Outcome_arrives) replan_late(seed, world, &outcome->arrives);
    if (seed < with_engines) try_an_engine(seed, world, outcome);
    if (seed < with_pilotage) try_pilotage(seed, world, outcome);
    passage_drop_Plan(&plan);
    free_world(&world);
  }

  // Now and then a squall that's over the limit traps the boat.
  printf("%d of %d coastal passages arrive, and %d break a rule\n", arrivals, passages, failures);
  EXPECT(failures == 0 && 100 * arrivals >= 99 * passages);

  printf("%d of %d replans arrive, and %d begin with a turn\n", replans_that_arrive, replans, opening_turns);
  EXPECT(replans_that_arrive == replans && 4 * opening_turns >= replans);

  printf("%d of %d passages with an engine use it\n", motored, with_engines);
  EXPECT(3 * motored >= with_engines);

  printf("%d of %d passages with pilotage are sooner for it under sail\n", piloted_sooner, with_pilotage);
  EXPECT(5 * piloted_sooner >= with_pilotage);
}
