// Plans passages that land and the offing shut, and some like them that are open.

#include "waters.h"

static World up_an_inlet(double offing, bool is_leaving) {
  World world = waters(60, 48, 270);
  add_land(&world, 8, (passage_Position[]){place(-70, 0), place(-0.5, 0), place(-0.5, 3.1), place(0.5, 3.1),
                                           place(0.5, 0), place(70, 0), place(70, 70), place(-70, 70)});
  world.request.offing = offing;
  world.request.from = place(0, is_leaving ? 3 : -20), world.request.to = place(0, is_leaving ? -20 : 3);
  return world;
}

static World across_a_wall(double north, int hours) {
  World world = waters(60, hours, 0);
  add_land(&world, 4, (passage_Position[]){place(-1, -70), place(1, -70), place(1, north), place(-1, north)});
  world.request.from = place(-10, 0), world.request.to = place(10, 0);
  return world;
}

static int failures;

// Both calls give the outcome. If it has a route, that takes no more than some hours.
static void gives(int kind, double hours, const char *name, World world) {
  passage_Plan plan = plan_in(&world);
  passage_Outcome replanned = replan_in(&world);
  const passage_Outcome *outcomes[] = {&plan.passages.data[0].outcome, &replanned};
  for (size_t i = 0; i < COUNT(outcomes); i++) {
    const passage_Route *route = route_of(outcomes[i]);
    if ((int)outcomes[i]->kind != kind) failures++, printf("%s: has outcome %d\n", name, outcomes[i]->kind);
    else if (route) failures += !keeps_the_rules(name, &world, route) || hours_at(route->end) > hours;
  }
  EXPECT(plan.advice.is_some == (kind == passage_Outcome_arrives));
  passage_drop_Outcome(&replanned);
  passage_drop_Plan(&plan);
  free_world(&world);
}

int main(void) {
  for (int is_leaving = 0; is_leaving <= 1; is_leaving++) {
    gives(passage_Outcome_no_way_by_water, 0, "a shut inlet", up_an_inlet(1, is_leaving));
    gives(passage_Outcome_arrives, 3.4, "an open inlet", up_an_inlet(0.25, is_leaving));
  }

  World late = up_an_inlet(1, false), windy = up_an_inlet(1, false);
  late.departure += 49 * HOUR, windy.request.max_wind = 13;
  gives(passage_Outcome_not_forecast, 0, "a shut inlet after the forecast", late);
  gives(passage_Outcome_too_windy_to_start, 0, "a shut inlet in too much wind", windy);

  gives(passage_Outcome_no_way_by_water, 0, "a wall and a short forecast", across_a_wall(70, 6));
  gives(passage_Outcome_no_way_by_water, 0, "a wall and a long forecast", across_a_wall(70, 48));
  gives(passage_Outcome_outlasts_forecast, 6, "a long way round and a short forecast", across_a_wall(40, 6));
  gives(passage_Outcome_arrives, 18.5, "a long way round and a long forecast", across_a_wall(40, 48));
  return failures > 0;
}
