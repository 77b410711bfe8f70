// Tests what `keep_going` is told: where each search's progress begins and ends, and how many searches
// a replan makes.

#include "figures.h"

// What was told, without its repeats.
typedef struct { passage_Progress told[64]; size_t count; } Record;

static bool record(void *context, const passage_Progress *progress) {
  Record *heard = context;
  if (heard->count > 0) {
    passage_Progress last = heard->told[heard->count - 1];
    if (last.passage == progress->passage && last.time == progress->time && last.miles_to_go == progress->miles_to_go) return true;
  }
  EXPECT(heard->count < COUNT(heard->told));
  heard->told[heard->count++] = *progress;
  return true;
}

// The caller drops the plan.
static passage_Plan recorded_plan(World world, passage_IntSlice departures, Record *heard) {
  passage_Sea sea = sea_of(&world);
  passage_PlanOrProblem plan = passage_plan(&sea, &sloop, &world.request, departures, record, heard);
  EXPECT(plan.kind == passage_PlanOrProblem_ok);
  passage_drop_Sea(&sea);
  free_world(&world);
  return plan.ok;
}

// The boat is some miles short of a rock, and the forecast lasts an hour. Its progress has to go from
// hour 0 to hour 1 once for each search. Returns how near the route passes to the rock.
static double is_searched(size_t searches, double miles_short, double offing, double pilotage) {
  World world = with_ends(-miles_short, 0, 20, 0, with_a_rock(0, 0, on_tack(passage_Tack_port, waters(60, 1, 0))));
  world.request.offing = offing, world.request.pilotage.start = pilotage;
  passage_Sea sea = sea_of(&world);
  Record heard = {0};
  passage_OutcomeOrProblem made = passage_replan(&sea, &sloop, &world.request, TONIGHT, world.tack, record, &heard);
  EXPECT(made.kind == passage_OutcomeOrProblem_ok);
  EXPECT(figures_of("past a rock", &world, &made.ok).kind == passage_Outcome_outlasts_forecast);
  EXPECT(heard.count == 2 * searches);
  for (size_t i = 0; i < heard.count; i++) EXPECT(heard.told[i].time == TONIGHT + (int64_t)(i % 2) * HOUR);

  double room = least_room(&world, &made.ok.outlasts_forecast, TONIGHT + HOUR);
  passage_drop_Outcome(&made.ok);
  passage_drop_Sea(&sea);
  free_world(&world);
  return room;
}

static void a_replan_that_cannot_arrive_tries_each_offing_that_differs(void) {
  EXPECT(is_searched(5, 0.18, 0.3, 5) >= 0.179);
  is_searched(3, 0.18, 0.3, 0);
  double room = is_searched(2, 0.18, 1, 5);
  EXPECT(0.1 <= room && room <= 0.18);
  is_searched(1, 9, 0.3, 5);
}

// The routes set off round the headland, and leave the nearest boats on its shore.
static void the_miles_to_go_are_the_nearest_boats_and_not_the_routes(void) {
  Record heard = {0};
  passage_Plan plan = recorded_plan(round_a_headland(6), (passage_IntSlice){(int64_t[]){TONIGHT, TONIGHT + 3 * HOUR}, 2}, &heard);
  EXPECT(plan.passages.size == 2 && !plan.advice.is_some);
  for (size_t i = 0; i < 2; i++) {
    const passage_Outcome *outcome = &plan.passages.data[i].outcome;
    EXPECT(outcome->kind == passage_Outcome_outlasts_forecast);
    EXPECT(fabs(outcome->outlasts_forecast.miles_to_go - (i == 0 ? 53.3 : 42.1)) <= 0.1);
  }

  size_t last = 0;
  while (last + 1 < heard.count && heard.told[last + 1].passage == 0) last++;
  EXPECT(fabs(heard.told[0].miles_to_go - 40) <= 0.1 && fabs(heard.told[last].miles_to_go - 26) <= 0.1);
  passage_drop_Plan(&plan);
}

static World already_there(void) {
  World world = with_ends(0, 0, 0.05, 0, waters(60, 48, 0));
  world.request.offing = 1;
  return world;
}

static void a_boat_that_is_already_there_is_only_told_its_departure(void) {
  int64_t departures[] = {TONIGHT + HOUR, TONIGHT};
  Record heard = {0};
  passage_Plan plan = recorded_plan(already_there(), (passage_IntSlice){departures, 2}, &heard);
  EXPECT(plan.passages.size == 2 && heard.count == 2);
  for (int i = 0; i < 2; i++) {
    const passage_Outcome *outcome = &plan.passages.data[i].outcome;
    EXPECT(outcome->kind == passage_Outcome_arrives && outcome->arrives.end.time == departures[i] && outcome->arrives.miles == 0);
    EXPECT(heard.told[i].passage == i && heard.told[i].time == departures[i]);
  }

  passage_Advice advice = plan.advice.value;
  EXPECT(plan.advice.is_some && advice.soonest == 1 && advice.quickest == 1 && advice.calmest == 1 && advice.thriftiest == 1);
  passage_drop_Plan(&plan);
}

static void with_no_departures_nothing_is_told(void) {
  Record heard = {0};
  passage_Plan plan = recorded_plan(already_there(), (passage_IntSlice){0}, &heard);
  EXPECT(plan.passages.size == 0 && !plan.advice.is_some && heard.count == 0);
  passage_drop_Plan(&plan);
}

int main(void) {
  a_replan_that_cannot_arrive_tries_each_offing_that_differs();
  the_miles_to_go_are_the_nearest_boats_and_not_the_routes();
  a_boat_that_is_already_there_is_only_told_its_departure();
  with_no_departures_nothing_is_told();
}
