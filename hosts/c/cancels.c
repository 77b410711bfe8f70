// Times the silences between calls of `keep_going`, on charts that are slow to check a route against.
// It goes by the processor's time, so a busy machine doesn't add to them.
//
// Its argument is the call to try: plan or replan.

#include "waters.h"
#include <string.h>
#include <time.h>

// The coast waves to and fro by a mile, 30 miles to the north.
static World off_a_detailed_coast(int hours, size_t count) {
  World world = waters(300, hours, 0);
  passage_Position *points = allocate(count + 2, sizeof *points);
  for (size_t i = 0; i < count; i++) {
    double share = (double)i / (count - 1);
    points[i] = place(-300 + 600 * share, 30 + sin(3000 * share));
  }
  points[count] = place(300, 100), points[count + 1] = place(-300, 100);
  world.coasts[world.coast_count++] = (passage_Coast){{points, count + 2, 0}};
  return world;
}

// It cancels at the call that's numbered `last_call`, if there is one.
typedef struct { clock_t heard, longest_silence; int calls, last_call; int64_t told; } Listener;

static bool listen(void *context, const passage_Progress *progress) {
  (void)progress;
  Listener *listener = context;
  clock_t now = clock();
  if (now - listener->heard > listener->longest_silence) listener->longest_silence = now - listener->heard;
  listener->heard = now;
  return ++listener->calls != listener->last_call;
}

// The front is only promised a call for each hour, however long that takes to grow.
static bool listen_from_the_last_hour(void *context, const passage_Progress *progress) {
  Listener *listener = context;
  if (progress->time != listener->told) *listener = (Listener){.heard = clock(), .told = progress->time};
  return listen(context, progress);
}

static int failures;

// The call's return ends the last silence.
static void was_never_silent(const char *name, Listener listener) {
  listen(&listener, NULL);
  double seconds = (double)listener.longest_silence / CLOCKS_PER_SEC;
  printf("%s: is silent for %.2f seconds at most\n", name, seconds);
  failures += seconds >= 1;
}

static void a_long_passage_can_be_canceled_to_the_last(void) {
  World world = off_a_detailed_coast(96, 2000000);
  world.request.from = place(-230, 20), world.request.to = place(230, 20);
  passage_Sea sea = sea_of(&world);
  passage_IntSlice departures = {&world.departure, 1};
  Listener whole = {.heard = clock()};
  passage_PlanOrProblem plan = passage_plan(&sea, &sloop, &world.request, departures, listen, &whole);
  was_never_silent("a long passage", whole);
  EXPECT(plan.kind == passage_PlanOrProblem_ok && plan.ok.passages.data[0].outcome.kind == passage_Outcome_arrives);
  double hours = hours_at(plan.ok.passages.data[0].outcome.arrives.end);
  EXPECT(65 <= hours && hours <= 66);
  passage_drop_Plan(&plan.ok);

  Listener canceling = {.last_call = whole.calls};
  plan = passage_plan(&sea, &sloop, &world.request, departures, listen, &canceling);
  EXPECT(plan.kind == passage_PlanOrProblem_failed && plan.failed.kind == passage_Problem_canceled);
  EXPECT(canceling.calls == whole.calls);
  passage_drop_Sea(&sea);
  free_world(&world);
}

// Each check is slow for its own reason: the length of the route, or all the coast that's near it.
static void no_replan_falls_silent(const char *name, int hours, double offing, double north, passage_Position to) {
  World world = off_a_detailed_coast(hours, 2000000);
  world.request.offing = offing, world.request.from = place(-230, north), world.request.to = to;
  passage_Sea sea = sea_of(&world);
  Listener listener = {.heard = clock()};
  passage_OutcomeOrProblem outcome =
      passage_replan(&sea, &sloop, &world.request, TONIGHT, world.tack, listen_from_the_last_hour, &listener);
  was_never_silent(name, listener);
  EXPECT(outcome.kind == passage_OutcomeOrProblem_ok && route_of(&outcome.ok));
  passage_drop_Outcome(&outcome.ok);
  passage_drop_Sea(&sea);
  free_world(&world);
}

int main(int argc, char **argv) {
  EXPECT(argc == 2);
  if (strcmp(argv[1], "plan") == 0) {
    a_long_passage_can_be_canceled_to_the_last();
  } else {
    no_replan_falls_silent("a passage that outlasts the forecast", 24, 0.5, -100, place(230, -100));
    no_replan_falls_silent("a passage that leaves the coast with a wide offing", 18, 20, 15, place(-200, -70));
  }
  return failures > 0;
}
