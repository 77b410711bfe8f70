// Steers the returned headings through random seas, and checks that the boat stays off the land,
// stays within the wind limit and arrives when it was promised.
//
// Its arguments are the numbers of the seas to try.

#include "skipper.h"

enum { ISLANDS = 8 };

static double phases[6];

// From a near calm to a gale, and shifting by up to 110 degrees each way.
static passage_Flow random_wind(double hour, double latitude, double longitude) {
  double shift = 60 * sin(longitude / 3 + hour / 11 + phases[1]) + 50 * sin(latitude / 1.5 - hour / 17 + phases[2]);
  double knots = 16 + 8 * sin(longitude / 1.6 - hour / 9 + phases[3]) + 7 * sin(latitude + hour / 13 + phases[4]);
  return toward(phases[0] / RADIANS + shift, knots);
}

static passage_Flow random_tide(double hour, double latitude, double longitude) {
  return toward(phases[5] / RADIANS + 12 * longitude, 1.5 * sin(2 * M_PI * hour / 12.42 + latitude));
}

// Each sea is about 400 miles square. They take turns to lie across 0 and 180 degrees of longitude,
// in the north and the south.
static World random_world(int seed) {
  srand48(seed);
  for (size_t i = 0; i < COUNT(phases); i++) phases[i] = 2 * M_PI * drand48();
  double latitude = (double[]){50, -38, 12}[seed % 3], longitude = 180 * (seed % 2);
  double wide = 1 / cos(latitude * RADIANS);
  passage_Grid grid = {
      .south = latitude - 3.3, .north = latitude + 3.3, .west = longitude - 3.3 * wide, .east = longitude + 3.3 * wide,
      .start = TONIGHT, .end = TONIGHT + 84 * HOUR, .rows = 28, .columns = 34, .frames = 29,
  };
  World world = {.wind = filled(grid, random_wind), .coast_count = ISLANDS};
  grid.frames = 85;
  world.current = filled(grid, random_tide);
  for (size_t i = 0; i < ISLANDS; i++)
    world.coasts[i] = island(latitude + 4 * drand48() - 2, longitude + (4 * drand48() - 2) * wide, 3 + 20 * drand48(), 90);
  world.request = (passage_Request){.from = {latitude - 0.5, longitude - 2.9 * wide},
                                    .to = {latitude + 0.5, longitude + 2.9 * wide}, .max_wind = 25, .offing = 0.5};
  world.departure = TONIGHT + lrand48() % (6 * HOUR);
  return world;
}

// What there is to beat in each sea: the hours that it takes, or else the miles that are left when the
// forecast ends. Where it's too windy to start, the skipper first waits for some hours.
static const struct { double hours, miles_to_go; int wait; } marks[] = {
    {.hours = 64.6}, {.miles_to_go = 69.4}, {.hours = 58.9}, {.hours = 63.1},
    {.hours = 65.2, .wait = 12}, {.miles_to_go = 8.7}, {.hours = 56.9}, {.hours = 76.0},
};

static void is_too_windy_to_start(const World *world) {
  passage_Plan plan = plan_in(world);
  EXPECT(plan.passages.data[0].outcome.kind == passage_Outcome_too_windy_to_start);
  EXPECT(sample(&world->wind, world->departure, world->request.from).strength > world->request.max_wind);
  passage_drop_Plan(&plan);
}

static void try_sea(size_t seed) {
  EXPECT(seed < COUNT(marks));
  World world = random_world(seed);
  if (marks[seed].wait > 0) is_too_windy_to_start(&world);
  world.departure += marks[seed].wait * HOUR;

  passage_Plan plan = plan_in(&world);
  const passage_Outcome *outcome = &plan.passages.data[0].outcome;
  const passage_Route *route = route_of(outcome);
  EXPECT(route);

  Log log = steer(&world, route);
  double hours = (double)(route->end.time - world.departure) / HOUR;
  double miles_to_go = great_circle_miles(route->end.position, world.request.to);
  printf("sea %zu: %.1f miles to go after %.1f h, and strays %.3f miles\n", seed, miles_to_go, hours, log.stray);
  EXPECT(!log.went_aground && !log.was_on_wrong_tack && !log.had_a_wrong_turn);
  EXPECT(log.overdue <= fmax(sloop.tack_seconds, sloop.gybe_seconds));
  EXPECT(log.most_wind <= world.request.max_wind && log.over_a_peak == 0);
  EXPECT(log.most_wind <= route->roughest.peak_wind && route->roughest.peak_wind < log.most_wind + 1);
  EXPECT(log.stray <= 0.05 && offing_lost(&world, route) <= ROUNDING_MILES);
  EXPECT(adds_up(route) && fabs(route->miles_to_go - miles_to_go) <= ROUNDING_MILES);
  if (marks[seed].hours > 0) {
    EXPECT(outcome->kind == passage_Outcome_arrives && miles_to_go <= 0.1 + ROUNDING_MILES);
    EXPECT(hours <= 1.01 * marks[seed].hours);
  } else {
    EXPECT(outcome->kind == passage_Outcome_outlasts_forecast && route->end.time == world.wind.end);
    EXPECT(miles_to_go <= marks[seed].miles_to_go + 1);
  }

  passage_drop_Plan(&plan);
  free_world(&world);
}

int main(int argc, char **argv) {
  EXPECT(argc > 1);
  for (int i = 1; i < argc; i++) try_sea(atoi(argv[i]));
}
