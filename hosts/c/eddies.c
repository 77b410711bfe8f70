// Draws passages through weather that changes sharply from place to place, and so can make a small
// error grow. A route may be withheld in the worst of it, but one that's given has to keep the rules.
//
// Its arguments are how many passages to draw in each of two kinds of eddies, and how many in a
// maelstrom, which is slow to plan.

#include "skipper.h"

static double eddy_knots;

static passage_Flow jumbled_wind(double hour, double latitude, double longitude) {
  (void)hour, (void)latitude, (void)longitude;
  return toward(135 + 90 * drand48(), 14);
}

static passage_Flow eddies(double hour, double latitude, double longitude) {
  (void)hour, (void)latitude, (void)longitude;
  return toward(360 * drand48(), eddy_knots);
}

// Fifteen miles to the east. From node to node and every 15 minutes, the wind jumps by up to 90
// degrees. The current sets any way at all. `spacing` is the miles between nodes.
static World among_eddies(int seed, double knots, double spacing) {
  srand48(seed);
  eddy_knots = knots;
  passage_Grid grid = {.south = -0.1, .north = 0.1, .west = -0.1, .east = 0.3, .start = TONIGHT, .end = TONIGHT + 4 * HOUR,
                       .rows = 12 / spacing + 1, .columns = 24 / spacing + 1, .frames = 5};
  World world = {.current = filled(grid, eddies), .departure = TONIGHT,
                 .request = {.from = {0, 0}, .to = {0, 0.25}, .max_wind = 25, .offing = 0.5}};
  grid.frames = 17;
  world.wind = filled(grid, jumbled_wind);
  return world;
}

static int failures;

// Returns whether the passage arrived.
static bool try_passage(int seed, double knots, double spacing) {
  char name[64];
  snprintf(name, sizeof name, "passage %d in eddies of %g knots", seed, knots);
  World world = among_eddies(seed, knots, spacing);
  passage_Plan plan = plan_in(&world);
  const passage_Outcome *outcome = &plan.passages.data[0].outcome;
  bool arrives = outcome->kind == passage_Outcome_arrives;
  if (route_of(outcome)) failures += !keeps_the_rules(name, &world, route_of(outcome));
  else EXPECT(outcome->kind == passage_Outcome_no_safe_route);
  passage_drop_Plan(&plan);
  free_world(&world);
  return arrives;
}

int main(int argc, char **argv) {
  EXPECT(argc == 3);
  for (int seed = 0; seed < atoi(argv[1]); seed++) {
    EXPECT(try_passage(seed, 2, 1));
    try_passage(seed, 4, 0.5);
  }
  for (int seed = 0; seed < atoi(argv[2]); seed++) try_passage(seed, 8, 0.1);

  // Here, as in the first maelstrom, a rehearsal with one boat would pass a route that strays.
  try_passage(17, 4, 0.5);
  return failures > 0;
}
