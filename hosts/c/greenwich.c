// Plans across the join of a forecast that goes round the globe, and steers the headings.

#include "waters.h"

// Two days of forecast from 45°N to 55°N, with a node at each degree.
static passage_Grid band(double west, double east, double knots) {
  passage_Grid grid = {.south = 45, .north = 55, .west = west, .east = east, .start = TONIGHT, .end = TONIGHT + 48 * HOUR,
                       .rows = 11, .columns = east - west + 1, .frames = 2};
  return steady(grid, toward(180, knots));
}

static World along_the_parallel(double west, double east, double from, double to) {
  return (World){.wind = band(west, east, 14), .departure = TONIGHT,
                 .request = {.from = {50.5, from}, .to = {50.5, to}, .max_wind = 25, .offing = 0.5}};
}

static int failures;

// Returns the most wind on the route.
static double arrives_after(double least, double most, const char *name, World world) {
  passage_Plan plan = plan_in(&world);
  EXPECT(plan.passages.data[0].outcome.kind == passage_Outcome_arrives);
  const passage_Route *route = &plan.passages.data[0].outcome.arrives;
  failures += !keeps_the_rules(name, &world, route);
  EXPECT(least <= hours_at(route->end) && hours_at(route->end) <= most);
  double peak_wind = route->roughest.peak_wind;
  passage_drop_Plan(&plan);
  free_world(&world);
  return peak_wind;
}

static World past_an_island(double east, double from, double to) {
  World world = along_the_parallel(0, east, from, to);
  add_land(&world, 4, (passage_Position[]){{50.45, -0.05}, {50.45, 0.05}, {50.55, 0.05}, {50.55, -0.05}});
  return world;
}

static World in_a_still_global_current(void) {
  World world = along_the_parallel(-10, 10, -0.5, 0.5);
  world.current = band(0, 359, 0);
  return world;
}

static World toward_a_windy_last_column(double from) {
  World world = along_the_parallel(0, 359, from, -0.5);
  for (size_t i = 359; i < world.wind.flows.size; i += 360) world.wind.flows.data[i] = toward(180, 30);
  return world;
}

static void the_wind_is_interpolated_across_the_join(void) {
  double peak_wind = arrives_after(5.25, 5.4, "a windy last column", toward_a_windy_last_column(0.5));
  EXPECT(21.9 <= peak_wind && peak_wind <= 22.3);

  World world = toward_a_windy_last_column(-0.9);
  passage_Plan plan = plan_in(&world);
  EXPECT(plan.passages.data[0].outcome.kind == passage_Outcome_too_windy_to_start);
  passage_drop_Plan(&plan);
  free_world(&world);
}

static void a_grid_with_a_gap_keeps_its_edges(void) {
  World world = along_the_parallel(0, 358, 0.5, -0.5);
  passage_Sea sea = sea_of(&world);
  passage_PlanOrProblem plan = passage_plan(&sea, &sloop, &world.request, (passage_IntSlice){&world.departure, 1}, keep_going, NULL);
  EXPECT(plan.kind == passage_PlanOrProblem_failed && plan.failed.kind == passage_Problem_bad_request);
  passage_RequestFault fault = plan.failed.bad_request;
  EXPECT(fault.kind == passage_RequestFault_bad_destination && fault.bad_destination == passage_PlaceFault_outside_forecast);
  passage_drop_Sea(&sea);
  free_world(&world);
}

int main(void) {
  arrives_after(5.4, 5.5, "a regional grid", along_the_parallel(-10, 10, -0.5, 0.5));
  for (double east = 360; east >= 359; east--) {
    for (double from = -0.5; from <= 0.5; from++) {
      arrives_after(5.4, 5.5, "across Greenwich", along_the_parallel(0, east, from, -from));
      arrives_after(5.4, 5.7, "an island on Greenwich", past_an_island(east, from, -from));
    }
  }
  arrives_after(5.4, 5.5, "a global current", in_a_still_global_current());
  arrives_after(5.4, 5.5, "across 180 degrees", along_the_parallel(-180, 179, 179.5, -179.5));
  the_wind_is_interpolated_across_the_join();
  a_grid_with_a_gap_keeps_its_edges();
  return failures > 0;
}
