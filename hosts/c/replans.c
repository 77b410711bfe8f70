// Tests how much of its offing a boat keeps when it replans near land, and when a replan on a run
// begins with a gybe.

#include "figures.h"
#include "obeying.h"
#include <string.h>

// Its mouth is 1.6 miles wide.
static World in_the_bay(int hours) {
  World world = waters(60, hours, 270);
  add_land(&world, 12, (passage_Position[]){place(-70, 0), place(-0.8, 0), place(-0.8, 1), place(-5, 1), place(-5, 9),
                                            place(5, 9), place(5, 1), place(0.8, 1), place(0.8, 0), place(70, 0),
                                            place(70, 70), place(-70, 70)});
  world.request.offing = 2, world.request.from = place(0, 2), world.request.to = place(0, -20);
  return on_tack(passage_Tack_starboard, world);
}

static int failures;

// Returns the miles that are left to go.
static double replans_once(int kind, double hours, double room, const char *name, World world) {
  passage_Outcome outcome = replan_in(&world);
  const passage_Route *route = route_of(&outcome);
  EXPECT((int)outcome.kind == kind && hours_at(route->end) <= hours);
  double least = least_room(&world, route, route->end.time), miles_to_go = route->miles_to_go;
  printf("%s: passes at %.4f miles\n", name, least);
  failures += !keeps_the_rules(name, &world, route) || least < room;
  passage_drop_Outcome(&outcome);
  free_world(&world);
  return miles_to_go;
}

static World inside_its_offing(int hours) { return on_tack(passage_Tack_port, off_the_headland(hours, -1.95, 0)); }

static World becalmed(World world) {
  free(world.wind.flows.data);
  world.wind = steady(world.wind, toward(0, 0));
  return world;
}

static passage_Flow filling_southerly(double hour, double latitude, double longitude) {
  (void)latitude, (void)longitude;
  return toward(0, hour < 0.5 ? 0 : 7);
}

// The current sets the boat toward the land until the wind comes.
static World set_inshore(void) {
  World world = waters(60, 48, 0);
  free(world.wind.flows.data);
  world.wind.frames = 49;
  world.wind = filled(world.wind, filling_southerly), world.current = steady(world.wind, toward(0, 1));
  add_land(&world, 4, (passage_Position[]){place(-70, 3), place(70, 3), place(70, 70), place(-70, 70)});
  world.request.offing = 2, world.request.from = place(0, 1.5), world.request.to = place(20, -10);
  return on_tack(passage_Tack_starboard, world);
}

// The gap is 0.24 miles wide, and there's a rock 3 miles beyond it.
static World in_a_gap(double pilotage) {
  World world = with_a_breakwater(0, -70, 0, -0.12, with_a_breakwater(0, 0.12, 0, 70, waters(60, 48, 0)));
  world.request.offing = 0.3;
  return piloted(pilotage, 0, with_ends(-0.1, 0, 6, 0, with_a_rock(3, 0, world)));
}

static double miles_off_the_rock(const passage_Route *route) {
  World rock = with_a_rock(3, 0, (World){0});
  double miles = least_room(&rock, route, route->end.time);
  free_world(&rock);
  return miles;
}

static bool have_one_track(const passage_Route *a, const passage_Route *b) {
  return a->track.size == b->track.size && memcmp(a->track.data, b->track.data, a->track.size * sizeof *a->track.data) == 0;
}

static void a_tight_gap_costs_no_offing_beyond_it(void) {
  World world = on_tack(passage_Tack_port, in_a_gap(5)), unpiloted = piloted(0, 0, world), berthed = in_a_gap(5);
  passage_Outcome outcome = replan_in(&world), without = replan_in(&unpiloted);
  EXPECT(arrives_after(0, 0.9, figures_of("through a gap", &world, &outcome)));
  const passage_Route *route = &outcome.arrives;
  EXPECT(least_room(&world, route, route->end.time) >= 0.1 && miles_off_the_rock(route) >= 0.3);
  EXPECT(without.kind == passage_Outcome_arrives && have_one_track(route, &without.arrives));

  passage_Plan plan = plan_in(&berthed);
  const passage_Outcome *first = &plan.passages.data[0].outcome;
  EXPECT(figures_of("a plan of the same", &berthed, first).kind == passage_Outcome_arrives);
  EXPECT(miles_off_the_rock(&first->arrives) < 0.2);
  passage_drop_Plan(&plan);
  passage_drop_Outcome(&outcome), passage_drop_Outcome(&without);
  free_world(&world), free_world(&berthed);
}

static World running_to(double east, passage_Tack tack) {
  World world = on_tack(tack, with_ends(0, 0, east, -12, waters(60, 48, 0)));
  world.request.offing = 1;
  return world;
}

static void a_run_only_begins_with_a_gybe_that_clearly_gains(void) {
  Figures made = replanned("a run on the wrong tack", running_to(2, passage_Tack_starboard));
  EXPECT(arrives_after(0, 2.25, made) && !made.first_leg.turn.is_some && made.gybes == 1 && made.tacks == 0);
  made = replanned("a run on the right tack", running_to(2, passage_Tack_port));
  EXPECT(made.kind == passage_Outcome_arrives && made.gybes + made.tacks == 0);
  made = replanned("a broad reach on the wrong tack", running_to(12, passage_Tack_starboard));
  EXPECT(arrives_after(0, 2.55, made) && made.first_leg.turn.is_some && made.first_leg.turn.value == passage_Turn_gybe);
}

int main(void) {
  failures += !obeys_within(5, 1.99, 2, "a replan every 2 minutes", off_the_headland(48, -15, 4));
  failures += !obeys_within(5, 1.99, 10, "a replan every 10 minutes", off_the_headland(48, -15, 4));
  replans_once(passage_Outcome_arrives, 3.2, 1.93, "a boat inside its offing", inside_its_offing(48));
  replans_once(passage_Outcome_outlasts_forecast, 2, 1.93, "the same with a short forecast", inside_its_offing(2));
  replans_once(passage_Outcome_arrives, 3.3, 0.63, "a narrow way out", in_the_bay(48));
  EXPECT(replans_once(passage_Outcome_outlasts_forecast, 2, 0.63, "the same with a short forecast", in_the_bay(2)) < 9);

  failures += !obeys_within(5.6, 1.99, 10, "a replan every 10 minutes under engine",
                            with_an_engine(6 * HOUR, becalmed(off_the_headland(48, -15, 4))));
  replans_once(passage_Outcome_arrives, 8.775, 1.175, "a set inshore", set_inshore());
  replans_once(passage_Outcome_arrives, 4.4, 1.49, "the same with an engine", with_an_engine(10 * HOUR, set_inshore()));
  replans_once(passage_Outcome_arrives, 8.8, 1.49, "the same with 10 minutes of fuel", with_an_engine(600, set_inshore()));

  a_tight_gap_costs_no_offing_beyond_it();
  a_run_only_begins_with_a_gybe_that_clearly_gains();
  return failures > 0;
}
