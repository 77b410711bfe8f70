// A small chart plotter. It compares five departures for a crossing, prints the quickest one's legs,
// and then replans from a position that's off the track. Then it plans a passage in light airs, with
// an engine.

#include "invented.h"
#include <stdio.h>
#include <time.h>

static void print_time(int64_t seconds) {
  char text[20];
  strftime(text, sizeof text, "%a %H:%M", gmtime(&(time_t){seconds}));
  printf("%s", text);
}

// A real plotter would move a progress bar, and return false if its Cancel button had been pressed.
// The last progress is repeated while a route is checked.
static bool show_progress(void *context, const passage_Progress *progress) {
  static int64_t shown;
  (void)context;
  if (progress->time != shown && (progress->time - TONIGHT) % (12 * HOUR) == 0) fputc('.', stderr);
  shown = progress->time;
  return true;
}

static void print_outcome(const passage_Outcome *outcome) {
  switch (outcome->kind) {
  case passage_Outcome_arrives: {
    const passage_Route *route = &outcome->arrives;
    printf("arrives ");
    print_time(route->end.time);
    printf(" after %.1f h and %.0f miles (tacks %d, gybes %d), roughest %.0f kn from ",
           (double)(route->end.time - route->start.time) / HOUR, route->miles, (int)route->tacks,
           (int)route->gybes, route->roughest.peak_wind);
    print_time(route->roughest.from.time);
    if (route->engine_seconds > 0) printf(", %.1f h under engine", (double)route->engine_seconds / HOUR);
    puts("");
    break;
  }
  case passage_Outcome_outlasts_forecast:
    printf("outlasts the forecast, with %.0f miles to go\n", outcome->outlasts_forecast.miles_to_go);
    break;
  case passage_Outcome_no_safe_route: puts("has no safe route"); break;
  case passage_Outcome_too_windy_to_start: puts("is too windy to start"); break;
  case passage_Outcome_not_forecast: puts("is outside the forecast"); break;
  case passage_Outcome_no_way_by_water: puts("has no way by water that keeps the offing"); break;
  }
}

static void print_plan(const passage_Plan *plan, bool has_engine) {
  const passage_Advice *advice = plan->advice.is_some ? &plan->advice.value : NULL;
  for (int64_t i = 0; i < (int64_t)plan->passages.size; i++) {
    printf("Leaving ");
    print_time(plan->passages.data[i].departure);
    printf(" ");
    print_outcome(&plan->passages.data[i].outcome);
    if (advice && advice->soonest == i) puts("  That arrives first.");
    if (advice && advice->quickest == i) puts("  That's the least time at sea.");
    if (advice && advice->calmest == i) puts("  That has the least wind.");
    if (advice && advice->thriftiest == i && has_engine) puts("  That burns the least fuel.");
  }
}

static void print_legs(const passage_Route *route) {
  for (size_t i = 0; i < route->legs.size; i++) {
    const passage_Leg *leg = &route->legs.data[i];
    printf("  ");
    print_time(leg->from.time);
    if (leg->helm.kind == passage_Helm_steer) printf("  steer %03d", (int)leg->helm.steer);
    else if (leg->helm.kind == passage_Helm_motor) printf("  MOTOR %03d", (int)leg->helm.motor);
    else printf("  heave to ");
    printf("  %5.1f miles  %2.0f kn", leg->miles, leg->peak_wind);
    if (leg->tack.is_some) printf("  %s", leg->tack.value == passage_Tack_port ? "port" : "starboard");
    if (leg->turn.is_some) printf(", after a %s", leg->turn.value == passage_Turn_tack ? "tack" : "gybe");
    puts("");
  }
}

// Halfway there, the fix is five miles south of the track.
static bool replan(const passage_Sea *sea, const passage_Route *route) {
  const passage_Leg *leg = &route->legs.data[route->legs.size / 2];
  passage_Request request = crossing;
  request.from = leg->from.position;
  request.from.latitude -= 5.0 / 60;

  passage_OutcomeOrProblem again =
      passage_replan(sea, &sloop, &request, leg->from.time, leg->tack, show_progress, NULL);
  fputc('\n', stderr);
  if (again.kind != passage_OutcomeOrProblem_ok) return false;

  printf("From five miles off the track on ");
  print_time(leg->from.time);
  printf(", the boat\n  ");
  print_outcome(&again.ok);
  passage_drop_Outcome(&again.ok);
  return true;
}

static passage_SeaOrSeaFault load_sea(Weather *weather) {
  passage_Grid wind = filled(crossing_grid, weather), tide = filled(crossing_grid, crossing_tide);
  passage_Coast coasts[CROSSING_ISLANDS];
  crossing_islands(coasts, 400);
  passage_SeaOrSeaFault sea = passage_Sea_new(&wind, (passage_GridOrNone){true, tide},
                                              (passage_CoastSlice){coasts, COUNT(coasts)});

  // The Sea has its own copies.
  free(wind.flows.data);
  free(tide.flows.data);
  for (size_t i = 0; i < COUNT(coasts); i++) free(coasts[i].points.data);
  return sea;
}

// About 90 miles through the ridge, with fuel for five hours.
static bool plan_with_an_engine(void) {
  passage_SeaOrSeaFault sea = load_sea(ridge_wind);
  if (sea.kind != passage_SeaOrSeaFault_ok) return false;

  passage_Request request = {
      .from = crossing.from, .to = {46.0, -17.3}, .max_wind = 25, .offing = 1,
      .engine = {true, {.speed = 6, .fuel_seconds = 5 * HOUR, .max_wind = 8}},
  };
  int64_t departures[] = {TONIGHT, TONIGHT + 12 * HOUR, TONIGHT + 24 * HOUR};
  passage_PlanOrProblem plan = passage_plan(&sea.ok, &sloop, &request,
                                            (passage_IntSlice){departures, COUNT(departures)},
                                            show_progress, NULL);
  fputc('\n', stderr);
  passage_drop_Sea(&sea.ok);
  if (plan.kind != passage_PlanOrProblem_ok) return false;

  puts("\nIn light airs, with fuel for 5 hours:");
  print_plan(&plan.ok, true);
  if (plan.ok.advice.is_some) {
    puts("\nThe passage that arrives first:");
    print_legs(&plan.ok.passages.data[plan.ok.advice.value.soonest].outcome.arrives);
  }
  passage_drop_Plan(&plan.ok);
  return true;
}

int main(void) {
  passage_SeaOrSeaFault sea = load_sea(crossing_wind);
  if (sea.kind != passage_SeaOrSeaFault_ok) {
    fprintf(stderr, "The forecast or the chart was refused.\n");
    return 1;
  }

  int64_t departures[] = {TONIGHT, TONIGHT + 12 * HOUR, TONIGHT + 24 * HOUR, TONIGHT + 48 * HOUR,
                          TONIGHT + 72 * HOUR};
  passage_PlanOrProblem plan = passage_plan(&sea.ok, &sloop, &crossing,
                                            (passage_IntSlice){departures, COUNT(departures)},
                                            show_progress, NULL);
  fputc('\n', stderr);
  bool succeeded = plan.kind == passage_PlanOrProblem_ok;
  if (succeeded) {
    print_plan(&plan.ok, false);
    if (plan.ok.advice.is_some) {
      const passage_Route *route = &plan.ok.passages.data[plan.ok.advice.value.quickest].outcome.arrives;
      puts("\nThe quickest passage:");
      print_legs(route);
      succeeded = replan(&sea.ok, route);
    }
    passage_drop_Plan(&plan.ok);
  }

  passage_drop_Sea(&sea.ok);
  succeeded = succeeded && plan_with_an_engine();
  if (!succeeded) fprintf(stderr, "The request was refused.\n");
  return !succeeded;
}
