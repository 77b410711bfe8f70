// Obeys a replan every few minutes for a whole passage, and judges the passage that comes of it.
// Each route has to keep the rules when its headings are steered.
//
// With no arguments, it tests that replans keep 0.1 miles from land. With "headland", it tests that
// they don't tack back and forth in a beat, and the next is how many minutes apart they are. With
// "drawn", the rest are the numbers of passages to draw.

#include "obeying.h"
#include <string.h>

static int failures;

static World out_and_along_the_coast(void) {
  World world = out_of_inlets(1, 0.5);
  blow(&world, 0, 14);
  world.request.to = place(8, -1.5);
  return world;
}

static World round_an_island(void) {
  World world = waters(60, 48, 270);
  passage_Position shore[40];
  for (size_t i = 0; i < COUNT(shore); i++) shore[i] = place(2 * sin(9 * i * RADIANS), -5 + 2 * cos(9 * i * RADIANS));
  add_land(&world, COUNT(shore), shore);
  world.request.from = place(0, -10), world.request.to = place(0, -1.5);
  world.request.offing = 1, world.request.pilotage.destination = 10;
  return world;
}

// The moles leave 0.16 miles between them.
static void an_arrival_still_comes_first(void) {
  World world = out_of_inlets(1, 0.5);
  add_land(&world, 2, (passage_Position[]){place(-0.25, 0), place(-0.08, 0)});
  add_land(&world, 2, (passage_Position[]){place(0.08, 0), place(0.25, 0)});
  world.request.from = place(0, 0.1), world.tack = (passage_TackOrNone){true, passage_Tack_starboard};
  passage_Outcome outcome = replan_in(&world);
  EXPECT(outcome.kind == passage_Outcome_arrives && hours_at(outcome.arrives.end) <= 3);
  failures += !keeps_the_rules("between moles", &world, &outcome.arrives);
  passage_drop_Outcome(&outcome);
  free_world(&world);
}

static void beats_round_a_headland(int minutes) {
  char name[48];
  snprintf(name, sizeof name, "a beat with a replan every %d minutes", minutes);
  World world = off_the_headland(48, -15, 4);
  blow(&world, 135, 14);
  Passage made = obey(name, world, minutes, 6.6);
  failures += made.hours > 6.6 || made.turns > 5 || made.least_room < 1.99;
}

// They take turns to be a beat and a run in open water, a beat round a headland, and a beat through
// an inlet.
static World drawn_world(int seed) {
  double wind_from = drawn(-25, 25), knots = drawn(8, 20);
  World world;
  if (seed % 4 < 2) {
    world = waters(60, 24, 0);
    world.request.from = place(0, 0), world.request.to = place(0, drawn(8, 18) * (seed % 4 ? -1 : 1));
  } else if (seed % 4 == 2) {
    world = off_the_headland(24, drawn(-12, -5), drawn(0, 5));
    world.request.to = place(drawn(4, 10), drawn(-2, 4)), world.request.offing = drawn(0.1, 2);
    wind_from = 2 * wind_from + 110;
  } else {
    world = out_of_inlets(1, drawn(0.5, 1.2));
    world.request.to = place(drawn(-2, 2), -3), wind_from += 180;
    if (drand48() < 0.5) {
      world.request.from = world.request.to, world.request.to = place(0, 2.7), wind_from -= 180;
      world.request.pilotage = (passage_Pilotage){.destination = 5};
    }
  }
  blow(&world, wind_from, knots);
  return world;
}

// The passage may cost a little time and a few turns more than its first route, and no more.
static void obeying_is_as_good_as_one_route(int seed) {
  srand48(seed);
  World world = drawn_world(seed);
  int minutes = (int[]){2, 3, 1, 5, 7}[seed % 5];
  passage_Outcome first = replan_in(&world);
  EXPECT(first.kind == passage_Outcome_arrives);
  double hours = 1.05 * hours_at(first.arrives.end) + 0.25;
  int turns = first.arrives.tacks + first.arrives.gybes;

  char name[96];
  snprintf(name, sizeof name, "passage %d, of %.2f h and %d turns, with a replan every %d minutes", seed,
           hours_at(first.arrives.end), turns, minutes);
  passage_drop_Outcome(&first);
  Passage made = obey(name, world, minutes, hours + 1);
  failures += made.hours > hours || made.turns > 1.5 * turns + 3 || made.least_room < 0.098;
}

int main(int argc, char **argv) {
  if (argc == 1) {
    failures += !obeys_within(2, 0.098, 1, "out of an inlet", out_and_along_the_coast());
    failures += !obeys_within(2, 0.098, 1, "round an island", round_an_island());
    an_arrival_still_comes_first();
  } else if (strcmp(argv[1], "drawn") == 0) {
    for (int i = 2; i < argc; i++) obeying_is_as_good_as_one_route(atoi(argv[i]));
  } else {
    EXPECT(argc == 3 && strcmp(argv[1], "headland") == 0);
    beats_round_a_headland(atoi(argv[2]));
  }
  return failures > 0;
}
