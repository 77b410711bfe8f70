// Tests when the engine is used, how short fuel is spent, and which departure burns the least. Each
// route has to keep the rules when its headings are steered.

#include "figures.h"

static passage_Flow northerly(double knots) { return toward(180, knots); }

// Thirty miles to the east, with ten hours of fuel.
static World eastward(passage_Flow wind) {
  World world = waters(60, 48, 0);
  free(world.wind.flows.data);
  world.wind.frames = 49;
  world.wind = steady(world.wind, wind);
  return with_an_engine(10 * HOUR, with_ends(-15, 0, 15, 0, world));
}

static World becalmed(void) { return eastward(northerly(0)); }

static World in_weather(Weather *wind, int64_t nodes) {
  World world = becalmed();
  free(world.wind.flows.data);
  world.wind.rows = world.wind.columns = nodes;
  world.wind = filled(world.wind, wind);
  return world;
}

static World with_fuel(double hours, World world) {
  world.request.engine.value.fuel_seconds = lround(hours * HOUR);
  return world;
}

static World motoring_in(double knots, World world) {
  world.request.engine.value.max_wind = knots;
  return world;
}

static World twice_as_far(World world) { return with_ends(-30, 0, 30, 0, world); }

static void a_flat_calm(void) {
  Figures made = planned("a calm", becalmed());
  EXPECT(arrives_after(4.95, 5.05, made) && made.engine_hours == made.hours && made.tacks + made.gybes == 0);
  made = planned("a calm with short fuel", with_fuel(3, becalmed()));
  EXPECT(made.kind == passage_Outcome_outlasts_forecast && 11.95 <= made.miles_to_go && made.miles_to_go <= 12.1);
  made = planned("a calm with no fuel", with_fuel(0, becalmed()));
  EXPECT(made.kind == passage_Outcome_outlasts_forecast && fabs(made.miles_to_go - 30) < 0.005);

  passage_Engine bad[] = {{0, HOUR, 8}, {21, HOUR, 8}, {NAN, HOUR, 8}, {6, -1, 8}, {6, HOUR, -1}, {6, HOUR, NAN}};
  for (size_t i = 0; i < COUNT(bad); i++) {
    World world = becalmed();
    world.request.engine.value = bad[i];
    EXPECT(is_refused(passage_RequestFault_bad_engine, world));
  }
}

static void a_good_breeze(void) {
  Figures made = planned("a beat", eastward(toward(270, 14)));
  EXPECT(arrives_after(7.515, 7.525, made) && made.engine_hours == 0);
  made = planned("a beat that may be motored", motoring_in(15, eastward(toward(270, 14))));
  EXPECT(arrives_after(4.95, 5.05, made) && made.engine_hours == made.hours);
  made = planned("a reach that may be motored", motoring_in(15, eastward(northerly(14))));
  EXPECT(arrives_after(4.285, 4.295, made) && made.engine_hours == 0);
  made = planned("a near gale", motoring_in(40, eastward(toward(270, 30))));
  EXPECT(made.kind == passage_Outcome_too_windy_to_start);
}

static passage_Flow belt_of_calm(double hour, double latitude, double longitude) {
  (void)hour, (void)latitude;
  return northerly(place(9.5, 0).longitude < longitude && longitude < place(20.5, 0).longitude ? 0 : 6);
}

static passage_Flow dying_breeze(double hour, double latitude, double longitude) {
  (void)latitude, (void)longitude;
  return northerly(hour < 6.5 ? 6 : 2);
}

static void fuel_is_saved_for_lighter_airs(void) {
  EXPECT(arrives_after(12.15, 12.5, planned("a belt of calm", with_fuel(2, twice_as_far(in_weather(belt_of_calm, 121))))));
  Figures made = planned("the same with short fuel", with_fuel(1.5, twice_as_far(in_weather(belt_of_calm, 121))));
  EXPECT(made.kind == passage_Outcome_outlasts_forecast);
  EXPECT(arrives_after(13.9, 14.3, planned("a dying breeze", with_fuel(4, twice_as_far(in_weather(dying_breeze, 2))))));
}

static World in_a_north_going_current(World world, double west, double south, double east) {
  world.current = steady(world.wind, toward(0, 1));
  add_land(&world, 4, (passage_Position[]){place(west, south), place(east, south), place(east, 70), place(west, 70)});
  return world;
}

static World off_a_lee_shore(World world) { return in_a_north_going_current(world, -70, 3, 70); }

static void a_calm_and_a_current(void) {
  EXPECT(arrives_after(5.0, 5.2, planned("a set toward land", off_a_lee_shore(becalmed()))));
  EXPECT(planned("the same with short fuel", with_fuel(2, off_a_lee_shore(becalmed()))).kind == passage_Outcome_no_safe_route);
  EXPECT(planned("a wall", in_a_north_going_current(becalmed(), -1, -70, 1)).kind == passage_Outcome_no_way_by_water);
}

static passage_Flow rising_headwind(double hour, double latitude, double longitude) {
  (void)latitude, (void)longitude;
  return toward(270, hour < 6.5 ? 0 : 14);
}

static void waiting_for_the_wind_saves_fuel(void) {
  World world = in_weather(rising_headwind, 2);
  int64_t departures[] = {TONIGHT + 46 * HOUR, TONIGHT + 12 * HOUR, TONIGHT, TONIGHT + 8 * HOUR, TONIGHT + 4 * HOUR};
  passage_IntSlice all = {departures, COUNT(departures)};
  passage_Sea sea = sea_of(&world);
  passage_PlanOrProblem plan = passage_plan(&sea, &sloop, &world.request, all, keep_going, NULL);
  EXPECT(plan.kind == passage_PlanOrProblem_ok && plan.ok.advice.is_some);
  Figures made[COUNT(departures)];
  for (size_t i = 0; i < COUNT(departures); i++) {
    world.departure = departures[i];
    made[i] = figures_of("a rising headwind", &world, &plan.ok.passages.data[i].outcome);
  }
  EXPECT(made[0].kind == passage_Outcome_outlasts_forecast && made[0].engine_hours == 0);
  EXPECT(arrives_after(7.515, 7.525, made[1]) && made[1].engine_hours == 0);
  EXPECT(made[2].kind == passage_Outcome_arrives && 4.95 <= made[2].engine_hours && made[2].engine_hours <= 5.05);
  EXPECT(arrives_after(7.515, 7.525, made[3]) && made[3].engine_hours == 0);
  EXPECT(arrives_after(6.2, 6.5, made[4]) && made[4].engine_hours <= 2.58);
  passage_Advice advice = plan.ok.advice.value;
  EXPECT(advice.soonest == 2 && advice.quickest == 2 && advice.calmest == 2 && advice.thriftiest == 3);
  passage_drop_Plan(&plan.ok);

  world.request.engine.is_some = false;
  plan = passage_plan(&sea, &sloop, &world.request, all, keep_going, NULL);
  EXPECT(plan.kind == passage_PlanOrProblem_ok && plan.ok.advice.is_some && plan.ok.advice.value.thriftiest == 2);
  passage_drop_Plan(&plan.ok);
  passage_drop_Sea(&sea);
  free_world(&world);
}

// Five minutes is too short a run, unless it ends the route.
static void a_light_beat(void) {
  EXPECT(arrives_after(9.65, 9.95, planned("a light beat", with_fuel(1, eastward(toward(270, 7))))));
  Figures sailed = planned("the same with no fuel", with_fuel(0, eastward(toward(270, 7))));
  EXPECT(arrives_after(10.915, 10.925, sailed));
  EXPECT(arrives_after(0, sailed.hours, planned("the same with 5 minutes", with_fuel(5.0 / 60, eastward(toward(270, 7))))));
}

int main(void) {
  a_flat_calm();
  a_good_breeze();
  fuel_is_saved_for_lighter_airs();
  a_calm_and_a_current();
  waiting_for_the_wind_saves_fuel();
  a_light_beat();
}
