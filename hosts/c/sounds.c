// Plans passages whose way by water leads far from the straight line. Each route has to keep the
// rules when its headings are steered.

#include "waters.h"

// The way is south round one headland, north up a sound, and south again round the other.
static World through_a_sound(double length, double width, double wind_from) {
  World world = waters(200, 120, wind_from);
  add_land(&world, 4, (passage_Position[]){place(-5, -length), place(0, -length), place(0, 220), place(-5, 220)});
  add_land(&world, 4, (passage_Position[]){place(width, -220), place(width + 5, -220), place(width + 5, 0), place(width, 0)});
  world.request.offing = 1, world.request.from = place(-20, 0), world.request.to = place(width + 20, -length);
  return world;
}

static int failures;

static void arrives_within(double hours, double wind_from) {
  char name[48];
  snprintf(name, sizeof name, "a sound with the wind from %g", wind_from);
  World world = through_a_sound(100, 12, wind_from);
  passage_Plan plan = plan_in(&world);
  const passage_Outcome *outcome = &plan.passages.data[0].outcome;
  const passage_Route *route = route_of(outcome);
  EXPECT(route);
  printf("%s: ends after %.2f h, with %d tacks\n", name, hours_at(route->end), (int)route->tacks);
  failures += outcome->kind != passage_Outcome_arrives || hours_at(route->end) > hours || !keeps_the_rules(name, &world, route);
  passage_drop_Plan(&plan);
  free_world(&world);
}

int main(void) {
  arrives_within(66.4, 350);
  arrives_within(63.8, 340);
  arrives_within(67.0, 0);
  arrives_within(66.6, 5);
  arrives_within(64.3, 15);
  arrives_within(46.7, 270);
  return failures > 0;
}
