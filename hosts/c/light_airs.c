// Draws passages in light and shifting airs, and plans each with an engine and without. The route
// has to keep the rules when it's steered, and to be nearly as fast as a far longer search's. Three
// days may take five times as long to plan with the engine, by the processor's time.
//
// Its arguments are the numbers of the passages. Those under 10 take about three days under sail,
// and the rest about half a day.

#include "waters.h"
#include <time.h>

enum { LONG_PASSAGES = 10 };

static double phases[7], scale, mean_wind;

// From a flat calm to 17 knots.
static passage_Flow light_wind(double hour, double latitude, double longitude) {
  double east = (longitude + 3) * 38.6 / scale, north = (latitude - 50) * 60 / scale, time = hour / scale;
  double knots = mean_wind + 4 * sin(east / 45 - time / 9 + phases[1]) + 3 * sin(north / 50 + time / 13 + phases[2]) +
                 2 * sin(time / 3.8 + phases[3]);
  double shift = 50 * sin(east / 90 + time / 11 + phases[4]) + 40 * sin(north / 70 - time / 17 + phases[5]);
  return toward(phases[0] / RADIANS + shift, fmax(0, knots));
}

static passage_Flow tide(double hour, double latitude, double longitude) {
  (void)longitude;
  return toward(phases[6] / RADIANS, 0.8 * sin(2 * M_PI * hour / 12.42 + latitude));
}

// Half of the seas have a tide, and half have islands. The fuel goes from very short to ample.
static World light_world(int seed) {
  bool is_long = seed < LONG_PASSAGES;
  srand48(seed);
  for (size_t i = 0; i < COUNT(phases); i++) phases[i] = 2 * M_PI * drand48();
  scale = is_long ? 1 : 0.2, mean_wind = 5 + seed % 3 * 1.5;

  int hours = is_long ? 120 : 48;
  World world = waters(240 * scale, hours, 0);
  free(world.wind.flows.data);
  world.wind.rows = world.wind.columns = 33, world.wind.frames = hours + 1;
  world.wind = filled(world.wind, light_wind);
  if (seed % 2) world.current = filled(world.wind, tide);
  while (seed % 4 >= 2 && world.coast_count < 4) {
    double east = 160 * drand48() - 80, north = 160 * drand48() - 80;
    passage_Position middle = place(east * scale, north * scale);
    world.coasts[world.coast_count++] = island(middle.latitude, middle.longitude, (3 + 15 * drand48()) * scale, 90);
  }

  double fuel_hours = (double[]){2, 6, 12, 24, 80}[seed % 5] * scale;
  world.request.from = place(-140 * scale, 0), world.request.to = place(140 * scale, 10 * scale);
  world.request.engine = (passage_EngineOrNone){true, {6, lround(fuel_hours * HOUR), seed % 5 ? 8 : 12}};
  return world;
}

// The hours that a search with about six times the work took over each passage.
static const double marks[] = {
    53.74, 83.97, 61.50, 54.39, 50.06, 70.83, 61.50, 50.64, 50.30, 46.40,
    11.16, 12.78, 14.32, 10.24, 9.91, 16.62, 11.19, 9.17, 15.74, 9.27,
    9.68, 17.91, 13.94, 10.00, 9.80, 15.78, 12.67, 12.39, 9.27, 9.30,
};

typedef struct { double hours, seconds_to_plan; } Timing;

static Timing planned(const char *name, const World *world) {
  clock_t began = clock();
  passage_Plan plan = plan_in(world);
  double seconds = (double)(clock() - began) / CLOCKS_PER_SEC;
  const passage_Outcome *outcome = &plan.passages.data[0].outcome;
  EXPECT(route_of(outcome) && keeps_the_rules(name, world, route_of(outcome)));
  Timing timing = {outcome->kind == passage_Outcome_arrives ? hours_at(outcome->arrives.end) : INFINITY, seconds};
  passage_drop_Plan(&plan);
  return timing;
}

static void try_passage(size_t seed) {
  EXPECT(seed < COUNT(marks));
  char name[32];
  snprintf(name, sizeof name, "passage %zu", seed);
  World world = light_world(seed);
  Timing motored = planned(name, &world);
  world.request.engine.is_some = false;
  Timing sailed = planned(name, &world);
  free_world(&world);

  double work = motored.seconds_to_plan / sailed.seconds_to_plan;
  printf("%s: takes %.3f h, which is %+.2f%% on its mark, and %.2f h under sail. It takes %.1f times as long to plan\n", name,
         motored.hours, 100 * (motored.hours / marks[seed] - 1), sailed.hours, work);
  EXPECT(motored.hours <= sailed.hours && motored.hours <= 1.04 * marks[seed]);
  EXPECT(seed >= LONG_PASSAGES || work <= 5);
}

int main(int argc, char **argv) {
  EXPECT(argc > 1);
  for (int i = 1; i < argc; i++) try_passage(atoi(argv[i]));
}
