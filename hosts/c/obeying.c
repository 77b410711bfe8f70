// Obeys a replan every few minutes for a whole passage, and judges the passage that comes of it.
// Each route has to keep the rules when its headings are steered.
//
// With no arguments, it tries the owner's cases close to land. With "headland", the next is how many
// minutes apart the replans are in the owner's beat.

#include "waters.h"
#include <string.h>

static int failures;

typedef struct { double hours, least_room; int turns; } Passage;

// The boat follows each route for some minutes, finishes any turn that's under way, and replans from
// there. It gives up if a route doesn't arrive, or after `most_hours`.
static Passage obey(const char *name, World world, int minutes, double most_hours) {
  Passage made = {.hours = INFINITY, .least_room = INFINITY};
  for (bool goes_on = true; goes_on && world.departure < TONIGHT + most_hours * HOUR;) {
    passage_Outcome outcome = replan_in(&world);
    const passage_Route *route = route_of(&outcome);
    goes_on = outcome.kind == passage_Outcome_arrives;
    if (goes_on) {
      failures += !keeps_the_rules(name, &world, route);
      int64_t until = world.departure + 60 * minutes;
      for (const passage_Leg *leg = route->legs.data; leg < route->legs.data + route->legs.size && leg->from.time < until; leg++) {
        world.tack = leg->tack;
        if (!leg->turn.is_some) continue;
        int64_t turned = leg->from.time + (leg->turn.value == passage_Turn_tack ? sloop.tack_seconds : sloop.gybe_seconds);
        if (turned > until) until = turned;
        made.turns++;
      }
      if (until >= route->end.time) until = route->end.time, made.hours = hours_at(route->end), goes_on = false;
      if (until > world.departure) {
        made.least_room = fmin(made.least_room, least_room(&world, route, until));
        world.request.from = position_at(route, until), world.departure = until;
      }
    }
    passage_drop_Outcome(&outcome);
  }
  printf("%s: takes %.2f h with %d turns, and passes at %.4f miles\n", name, made.hours, made.turns, made.least_room);
  free_world(&world);
  return made;
}

static void keeps_a_cable_off(const char *name, World world, double hours) {
  Passage made = obey(name, world, 1, hours);
  failures += made.hours > hours || made.least_room < 0.098;
}

static World out_and_along_the_coast(void) {
  World world = out_of_inlets(1, 0.5);
  blow(&world, 0, 14);
  world.request.to = place(8, -1.5);
  return world;
}

static World round_an_island(void) {
  World world = waters(60, 48, 270);
  passage_Position shore[40];
  for (size_t i = 0; i < COUNT(shore); i++) shore[i] = place(2 * sin(9 * i * RADIANS), -5 + 2 * cos(9 * i * RADIANS));
  add_land(&world, COUNT(shore), shore);
  world.request.from = place(0, -10), world.request.to = place(0, -1.5);
  world.request.offing = 1, world.request.pilotage.destination = 10;
  return world;
}

// The moles leave 0.16 miles between them.
static void an_arrival_still_comes_first(void) {
  World world = out_of_inlets(1, 0.5);
  add_land(&world, 2, (passage_Position[]){place(-0.25, 0), place(-0.08, 0)});
  add_land(&world, 2, (passage_Position[]){place(0.08, 0), place(0.25, 0)});
  world.request.from = place(0, 0.1), world.tack = (passage_TackOrNone){true, passage_Tack_starboard};
  passage_Outcome outcome = replan_in(&world);
  EXPECT(outcome.kind == passage_Outcome_arrives && hours_at(outcome.arrives.end) <= 3);
  failures += !keeps_the_rules("between moles", &world, &outcome.arrives);
  passage_drop_Outcome(&outcome);
  free_world(&world);
}

static void beats_round_a_headland(int minutes) {
  char name[48];
  snprintf(name, sizeof name, "a beat with a replan every %d minutes", minutes);
  World world = off_the_headland(48, -15, 4);
  blow(&world, 135, 14);
  Passage made = obey(name, world, minutes, 6.6);
  failures += made.hours > 6.6 || made.turns > 5 || made.least_room < 1.99;
}

int main(int argc, char **argv) {
  if (argc == 1) {
    keeps_a_cable_off("out of an inlet", out_and_along_the_coast(), 2);
    keeps_a_cable_off("round an island", round_an_island(), 2);
    an_arrival_still_comes_first();
  } else {
    EXPECT(argc == 3 && strcmp(argv[1], "headland") == 0);
    beats_round_a_headland(atoi(argv[2]));
  }
  return failures > 0;
}
