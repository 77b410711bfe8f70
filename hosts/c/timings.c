// Times the passages that README.md gives figures for, by the processor's time. It judges nothing.
//
// Its argument is the number of the passage. Each has its own run, so that its memory is its own.

#include "waters.h"
#include <sys/resource.h>
#include <time.h>

static passage_Coast *coasts;
static size_t coast_count;

static World the_demos_crossing(void) {
  crossing_islands(coasts = allocate(coast_count = CROSSING_ISLANDS, sizeof *coasts), 400);
  return (World){.wind = filled(crossing_grid, crossing_wind), .current = filled(crossing_grid, crossing_tide),
                 .request = crossing, .departure = TONIGHT};
}

static passage_Flow swinging_wind(double hour, double latitude, double longitude) {
  (void)latitude, (void)longitude;
  return toward(lround(4 * hour) % 2 ? 225 : 135, 14);
}

static World three_days(int hours) { return with_ends(-200, 0, 200, 0, waters(240, hours, 0)); }

static World in_a_swinging_wind(void) {
  World world = three_days(96);
  free(world.wind.flows.data);
  world.wind.frames = 4 * 96 + 1;
  world.wind = filled(world.wind, swinging_wind);
  return world;
}

static World among_islets(int hours) {
  srand48(1);
  coasts = allocate(coast_count = 2000, sizeof *coasts);
  for (size_t i = 0; i < coast_count; i++) {
    double east = drawn(-190, 190), north = drawn(-100, 100);
    passage_Position middle = place(east, north);
    coasts[i] = island(middle.latitude, middle.longitude, drawn(0.2, 1), 12);
  }
  return three_days(hours);
}

static World beside_a_long_breakwater(void) {
  passage_Position *points = allocate(2, sizeof *points);
  points[0] = place(0, -200), points[1] = place(0, 200);
  *(coasts = allocate(coast_count = 1, sizeof *coasts)) = (passage_Coast){{points, 2, 0}};
  return with_ends(-2, 0, 2, 0, waters(240, 1, 0));
}

static World in_a_flat_calm(void) {
  World world = three_days(72);
  blow(&world, 0, 0);
  return world;
}

static passage_Flow trade_wind(double hour, double latitude, double longitude) {
  return toward(250 + 30 * sin(longitude / 9 + hour / 40), 12 + 7 * sin(latitude / 3 + longitude / 7 - hour / 50));
}

// Sixteen days of forecast at each half degree, and four islands of 250,000 points.
static World across_the_atlantic(void) {
  coasts = allocate(coast_count = 4, sizeof *coasts);
  for (size_t i = 0; i < coast_count; i++) coasts[i] = island(26 - 3.0 * i, -24 - 9.0 * i, 40, 250000);
  passage_Grid grid = {.south = 5, .north = 40, .west = -65, .east = -10, .start = TONIGHT, .end = TONIGHT + 384 * HOUR,
                       .rows = 71, .columns = 111, .frames = 129};
  return (World){.wind = filled(grid, trade_wind), .departure = TONIGHT,
                 .request = {.from = {27, -19}, .to = {15, -56}, .max_wind = 25, .offing = 1}};
}

static void times(const char *name, World world) {
  passage_GridOrNone current = {world.current.frames > 0, world.current};
  passage_SeaOrSeaFault sea = passage_Sea_new(&world.wind, current, (passage_CoastSlice){coasts, coast_count});
  EXPECT(sea.kind == passage_SeaOrSeaFault_ok);
  clock_t began = clock();
  passage_PlanOrProblem plan =
      passage_plan(&sea.ok, &sloop, &world.request, (passage_IntSlice){&world.departure, 1}, keep_going, NULL);
  double seconds = (double)(clock() - began) / CLOCKS_PER_SEC;
  EXPECT(plan.kind == passage_PlanOrProblem_ok);
  const passage_Route *route = route_of(&plan.ok.passages.data[0].outcome);
  EXPECT(route);

  struct rusage used;
  getrusage(RUSAGE_SELF, &used);
  printf("%s: a route of %.1f h takes %.2f s and %ld MB\n", name, hours_at(route->end), seconds, used.ru_maxrss / 1024);
}

int main(int argc, char **argv) {
  EXPECT(argc == 2);
  switch (atoi(argv[1])) {
  case 0: times("the demo's crossing", the_demos_crossing()); break;
  case 1: times("the same with an engine", with_an_engine(24 * HOUR, the_demos_crossing())); break;
  case 2: times("a swinging wind", in_a_swinging_wind()); break;
  case 3: times("2,000 islets", among_islets(96)); break;
  case 4: times("the same with an hour of forecast", among_islets(1)); break;
  case 5: times("a long breakwater with an hour of forecast", beside_a_long_breakwater()); break;
  case 6: times("a flat calm", in_a_flat_calm()); break;
  case 7: times("the same with an engine", with_an_engine(72 * HOUR, in_a_flat_calm())); break;
  case 8: times("the Atlantic", across_the_atlantic()); break;
  case 9: times("the same with an engine", with_an_engine(48 * HOUR, across_the_atlantic())); break;
  default: EXPECT(!"there are ten passages");
  }
}
