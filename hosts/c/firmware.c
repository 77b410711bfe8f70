// Tests what firmware relies on besides the routes: refusals, cancels, threads, a limit on memory,
// and a chart and forecast of full size.

#include "invented.h"
#include "testing.h"
#include <pthread.h>

static const int64_t tonight = TONIGHT;
static const passage_IntSlice just_tonight = {&tonight, 1};

// About 50 miles.
static const passage_Request day_sail = {.from = {47.2, -16.0}, .to = {46.5, -16.6}, .max_wind = 25, .offing = 1};

static passage_Sea load_sea(passage_Grid grid, size_t points_per_island) {
  passage_Grid wind = filled(grid, crossing_wind), tide = filled(grid, crossing_tide);
  passage_Coast coasts[CROSSING_ISLANDS];
  crossing_islands(coasts, points_per_island);
  passage_SeaOrSeaFault sea = passage_Sea_new(&wind, (passage_GridOrNone){true, tide},
                                              (passage_CoastSlice){coasts, COUNT(coasts)});
  EXPECT(sea.kind == passage_SeaOrSeaFault_ok);
  free(wind.flows.data);
  free(tide.flows.data);
  for (size_t i = 0; i < COUNT(coasts); i++) free(coasts[i].points.data);
  return sea.ok;
}

static int64_t arrival(const passage_Sea *sea, const passage_Request *request) {
  passage_PlanOrProblem plan = passage_plan(sea, &sloop, request, just_tonight, keep_going, NULL);
  EXPECT(plan.kind == passage_PlanOrProblem_ok);
  EXPECT(plan.ok.passages.data[0].outcome.kind == passage_Outcome_arrives);
  int64_t time = plan.ok.passages.data[0].outcome.arrives.end.time;
  passage_drop_Plan(&plan.ok);
  return time;
}

static void bad_input_is_refused_without_a_crash(const passage_Sea *sea) {
  passage_Grid wind = filled(crossing_grid, crossing_wind);
  wind.flows.data[7].east = NAN;
  passage_SeaOrSeaFault made = passage_Sea_new(&wind, (passage_GridOrNone){0}, (passage_CoastSlice){0});
  EXPECT(made.kind == passage_SeaOrSeaFault_failed && made.failed.kind == passage_SeaFault_bad_wind);
  EXPECT(made.failed.bad_wind.kind == passage_GridFault_bad_flow && made.failed.bad_wind.bad_flow == 7);
  free(wind.flows.data);

  passage_PlanOrProblem plan = passage_plan(sea, &(passage_Boat){0}, &day_sail, just_tonight, keep_going, NULL);
  EXPECT(plan.kind == passage_PlanOrProblem_failed && plan.failed.kind == passage_Problem_bad_request);
  EXPECT(plan.failed.bad_request.kind == passage_RequestFault_bad_boat);
}

static bool count_down(void *calls_left, const passage_Progress *progress) {
  (void)progress;
  return --*(int *)calls_left > 0;
}

static void a_cancel_stops_at_once(const passage_Sea *sea) {
  int calls_left = 3;
  passage_OutcomeOrProblem outcome =
      passage_replan(sea, &sloop, &crossing, tonight, (passage_TackOrNone){0}, count_down, &calls_left);
  EXPECT(outcome.kind == passage_OutcomeOrProblem_failed && outcome.failed.kind == passage_Problem_canceled);
  EXPECT(calls_left == 0);
}

typedef struct { const passage_Sea *sea; int64_t arrival; } Job;

static void *run_job(void *context) {
  Job *job = context;
  job->arrival = arrival(job->sea, &day_sail);
  return NULL;
}

static void threads_can_share_a_sea(const passage_Sea *sea) {
  pthread_t threads[3];
  Job jobs[COUNT(threads)];
  for (size_t i = 0; i < COUNT(threads); i++) {
    jobs[i] = (Job){sea, 0};
    EXPECT(pthread_create(&threads[i], NULL, run_job, &jobs[i]) == 0);
  }
  int64_t expected = arrival(sea, &day_sail);
  for (size_t i = 0; i < COUNT(threads); i++) EXPECT(pthread_join(threads[i], NULL) == 0 && jobs[i].arrival == expected);
}

static void the_sea_survives_a_plan_that_runs_out_of_memory(const passage_Sea *sea) {
  int64_t expected = arrival(sea, &day_sail);
  passage_Heap heap = {.limit = 100000};
  EXPECT(passage_TRY(&heap, passage_plan(sea, &sloop, &crossing, just_tonight, keep_going, NULL)) != passage_RETURNED);
  EXPECT(arrival(sea, &day_sail) == expected);
}

// The same crossing, with a node every 5 miles and 200,000 points of coast.
static void finer_data_gives_nearly_the_same_arrival(const passage_Sea *sea) {
  passage_Grid grid = crossing_grid;
  grid.rows = 85;
  grid.columns = 145;
  passage_Sea finer = load_sea(grid, 50000);
  EXPECT(llabs(arrival(&finer, &crossing) - arrival(sea, &crossing)) < HOUR);
  passage_drop_Sea(&finer);
}

int main(void) {
  passage_Sea sea = load_sea(crossing_grid, 400);
  EXPECT(passage_Sea_forecast_end(&sea) == crossing_grid.end);
  bad_input_is_refused_without_a_crash(&sea);
  a_cancel_stops_at_once(&sea);
  threads_can_share_a_sea(&sea);
  the_sea_survives_a_plan_that_runs_out_of_memory(&sea);
  finer_data_gives_nearly_the_same_arrival(&sea);
  passage_drop_Sea(&sea);
}
