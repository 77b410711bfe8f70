// Replans near land, and measures how much of its offing the boat keeps.

#include "obeying.h"

// Its mouth is 1.6 miles wide.
static World in_the_bay(int hours) {
  World world = waters(60, hours, 270);
  add_land(&world, 12, (passage_Position[]){place(-70, 0), place(-0.8, 0), place(-0.8, 1), place(-5, 1), place(-5, 9),
                                            place(5, 9), place(5, 1), place(0.8, 1), place(0.8, 0), place(70, 0),
                                            place(70, 70), place(-70, 70)});
  world.request.offing = 2, world.request.from = place(0, 2), world.request.to = place(0, -20);
  return on_tack(passage_Tack_starboard, world);
}

static int failures;

// Returns the miles that are left to go.
static double replans_once(int kind, double hours, double room, const char *name, World world) {
  passage_Outcome outcome = replan_in(&world);
  const passage_Route *route = route_of(&outcome);
  EXPECT((int)outcome.kind == kind && hours_at(route->end) <= hours);
  double least = least_room(&world, route, route->end.time), miles_to_go = route->miles_to_go;
  printf("%s: passes at %.4f miles\n", name, least);
  failures += !keeps_the_rules(name, &world, route) || least < room;
  passage_drop_Outcome(&outcome);
  free_world(&world);
  return miles_to_go;
}

static World inside_its_offing(int hours) { return on_tack(passage_Tack_port, off_the_headland(hours, -1.95, 0)); }

static World becalmed(World world) {
  free(world.wind.flows.data);
  world.wind = steady(world.wind, toward(0, 0));
  return world;
}

static passage_Flow filling_southerly(double hour, double latitude, double longitude) {
  (void)latitude, (void)longitude;
  return toward(0, hour < 0.5 ? 0 : 7);
}

// The current sets the boat toward the land until the wind comes.
static World set_inshore(void) {
  World world = waters(60, 48, 0);
  free(world.wind.flows.data);
  world.wind.frames = 49;
  world.wind = filled(world.wind, filling_southerly), world.current = steady(world.wind, toward(0, 1));
  add_land(&world, 4, (passage_Position[]){place(-70, 3), place(70, 3), place(70, 70), place(-70, 70)});
  world.request.offing = 2, world.request.from = place(0, 1.5), world.request.to = place(20, -10);
  return on_tack(passage_Tack_starboard, world);
}

int main(void) {
  failures += !obeys_within(5, 1.99, 2, "a replan every 2 minutes", off_the_headland(48, -15, 4));
  failures += !obeys_within(5, 1.99, 10, "a replan every 10 minutes", off_the_headland(48, -15, 4));
  replans_once(passage_Outcome_arrives, 3.2, 1.93, "a boat inside its offing", inside_its_offing(48));
  replans_once(passage_Outcome_outlasts_forecast, 2, 1.93, "the same with a short forecast", inside_its_offing(2));
  replans_once(passage_Outcome_arrives, 3.3, 0.63, "a narrow way out", in_the_bay(48));
  EXPECT(replans_once(passage_Outcome_outlasts_forecast, 2, 0.63, "the same with a short forecast", in_the_bay(2)) < 9);

  failures += !obeys_within(5.6, 1.99, 10, "a replan every 10 minutes under engine",
                            with_an_engine(6 * HOUR, becalmed(off_the_headland(48, -15, 4))));
  replans_once(passage_Outcome_arrives, 8.775, 1.175, "a set inshore", set_inshore());
  replans_once(passage_Outcome_arrives, 4.4, 1.49, "the same with an engine", with_an_engine(10 * HOUR, set_inshore()));
  replans_once(passage_Outcome_arrives, 8.8, 1.49, "the same with 10 minutes of fuel", with_an_engine(600, set_inshore()));
  return failures > 0;
}
