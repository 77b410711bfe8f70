// A boat that obeys a replan every few minutes, for a whole passage.
#ifndef OBEYING_H
#define OBEYING_H

#include "waters.h"

// The hours are infinite if the boat doesn't arrive.
typedef struct { double hours, least_room; int turns; } Passage;

// Follows a route until some time, or to the end of any turn that's under way then. The world is left
// as the next replan finds it, with the boat's place, time, tack and fuel.
static inline void follow(const passage_Route *route, int64_t until, World *world, Passage *made) {
  const passage_Leg *first = route->legs.data, *end = first;
  for (; end < first + route->legs.size && end->from.time < until; end++) {
    world->tack = end->tack;
    if (!end->turn.is_some) continue;
    int64_t turned = end->from.time + (end->turn.value == passage_Turn_tack ? sloop.tack_seconds : sloop.gybe_seconds);
    if (turned > until) until = turned;
    made->turns++;
  }
  for (const passage_Leg *leg = first; leg < end; leg++) {
    if (leg->helm.kind == passage_Helm_motor)
      world->request.engine.value.fuel_seconds -= (leg->to.time < until ? leg->to.time : until) - leg->from.time;
  }

  if (until >= route->end.time) until = route->end.time, made->hours = hours_at(route->end);
  if (until > world->departure) {
    made->least_room = fmin(made->least_room, least_room(world, route, until));
    world->request.from = position_at(route, until), world->departure = until;
  }
}

// Each route has to keep the rules when its headings are steered. The boat gives up if one doesn't
// arrive, or after `most_hours`. This frees the world.
static inline Passage obey(const char *name, World world, int minutes, double most_hours) {
  Passage made = {.hours = INFINITY, .least_room = INFINITY};
  for (bool has_route = true; has_route && isinf(made.hours) && world.departure < TONIGHT + most_hours * HOUR;) {
    passage_Outcome outcome = replan_in(&world);
    has_route = outcome.kind == passage_Outcome_arrives;
    if (has_route) {
      EXPECT(keeps_the_rules(name, &world, &outcome.arrives));
      follow(&outcome.arrives, world.departure + 60 * minutes, &world, &made);
    }
    passage_drop_Outcome(&outcome);
  }
  printf("%s: takes %.2f h with %d turns, and passes at %.4f miles\n", name, made.hours, made.turns, made.least_room);
  free_world(&world);
  return made;
}

// Says whether such a passage arrives within some hours, and keeps some miles from land.
static inline bool obeys_within(double hours, double room, int minutes, const char *name, World world) {
  Passage made = obey(name, world, minutes, hours);
  return made.hours <= hours && made.least_room >= room;
}

#endif
