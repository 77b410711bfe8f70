// Replans near land, and measures how much of its offing the boat keeps.

#include "waters.h"

static World off_the_headland(int hours, double east, double north) {
  World world = waters(60, hours, 0);
  add_land(&world, 7, (passage_Position[]){place(-70, 10), place(-1, 10), place(0, 0), place(1, 10), place(70, 10),
                                           place(70, 70), place(-70, 70)});
  world.request.offing = 2, world.request.from = place(east, north), world.request.to = place(15, 4);
  return world;
}

// Its mouth is 1.6 miles wide.
static World in_the_bay(int hours) {
  World world = waters(60, hours, 270);
  add_land(&world, 12, (passage_Position[]){place(-70, 0), place(-0.8, 0), place(-0.8, 1), place(-5, 1), place(-5, 9),
                                            place(5, 9), place(5, 1), place(0.8, 1), place(0.8, 0), place(70, 0),
                                            place(70, 70), place(-70, 70)});
  world.request.offing = 2, world.request.from = place(0, 2), world.request.to = place(0, -20);
  world.tack = (passage_TackOrNone){true, passage_Tack_starboard};
  return world;
}

static passage_Position position_at(const passage_Route *route, int64_t time) {
  const passage_Waypoint *fix = route->track.data;
  while (fix[1].time < time) fix++;
  return part_way(fix->position, fix[1].position, (double)(time - fix->time) / (fix[1].time - fix->time));
}

static double least_room(const World *world, const passage_Route *route, int64_t until) {
  double least = INFINITY;
  for (int64_t time = route->start.time; time <= until; time++) least = fmin(least, miles_from_land(world, position_at(route, time)));
  return least;
}

static int failures;

// The boat follows each route exactly, until the next replan.
static void keeps_replanning(int seconds, double hours, double room, const char *name, World world) {
  double least = INFINITY;
  for (bool has_arrived = false; !has_arrived; world.departure += seconds) {
    passage_Outcome outcome = replan_in(&world);
    EXPECT(outcome.kind == passage_Outcome_arrives);
    const passage_Route *route = &outcome.arrives;
    failures += !keeps_the_rules(name, &world, route);
    has_arrived = route->end.time <= world.departure + seconds;
    int64_t until = has_arrived ? route->end.time : world.departure + seconds;
    EXPECT(until <= TONIGHT + hours * HOUR);
    if (until > world.departure) {
      least = fmin(least, least_room(&world, route, until));
      world.request.from = position_at(route, until);
    }
    for (size_t i = 0; i < route->legs.size && route->legs.data[i].from.time < until; i++) world.tack = route->legs.data[i].tack;
    passage_drop_Outcome(&outcome);
  }
  printf("%s: passes at %.4f miles\n", name, least);
  failures += least < room;
  free_world(&world);
}

// Returns the miles that are left to go.
static double replans_once(int kind, double hours, double room, const char *name, World world) {
  passage_Outcome outcome = replan_in(&world);
  const passage_Route *route = route_of(&outcome);
  EXPECT((int)outcome.kind == kind && hours_at(route->end) <= hours);
  double least = least_room(&world, route, route->end.time), miles_to_go = route->miles_to_go;
  printf("%s: passes at %.4f miles\n", name, least);
  failures += !keeps_the_rules(name, &world, route) || least < room;
  passage_drop_Outcome(&outcome);
  free_world(&world);
  return miles_to_go;
}

static World inside_its_offing(int hours) {
  World world = off_the_headland(hours, -1.95, 0);
  world.tack = (passage_TackOrNone){true, passage_Tack_port};
  return world;
}

int main(void) {
  keeps_replanning(120, 5, 1.99, "a replan every 2 minutes", off_the_headland(48, -15, 4));
  keeps_replanning(600, 5, 1.99, "a replan every 10 minutes", off_the_headland(48, -15, 4));
  replans_once(passage_Outcome_arrives, 3.2, 1.93, "a boat inside its offing", inside_its_offing(48));
  replans_once(passage_Outcome_outlasts_forecast, 2, 1.93, "the same with a short forecast", inside_its_offing(2));
  replans_once(passage_Outcome_arrives, 3.3, 0.63, "a narrow way out", in_the_bay(48));
  EXPECT(replans_once(passage_Outcome_outlasts_forecast, 2, 0.63, "the same with a short forecast", in_the_bay(2)) < 9);
  return failures > 0;
}
