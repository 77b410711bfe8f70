// Plans or replans a passage, holds its route to the rules, and gives the figures that tests compare.
#ifndef FIGURES_H
#define FIGURES_H

#include "waters.h"

// An outcome with no route has only its kind.
typedef struct {
  int kind;
  double hours, engine_hours, miles_to_go;
  int64_t tacks, gybes;
  passage_Leg first_leg;
} Figures;

static inline Figures figures_of(const char *name, const World *world, const passage_Outcome *outcome) {
  const passage_Route *route = route_of(outcome);
  if (!route) return (Figures){.kind = outcome->kind};

  Figures made = {outcome->kind, (double)(route->end.time - route->start.time) / HOUR, (double)route->engine_seconds / HOUR,
                  route->miles_to_go, route->tacks, route->gybes, route->legs.data[0]};
  printf("%s: takes %.3f h, %.3f under engine, with %.2f miles to go\n", name, made.hours, made.engine_hours, made.miles_to_go);
  EXPECT(keeps_the_rules(name, world, route));
  return made;
}

// This and the calls below free the world.
static inline Figures planned(const char *name, World world) {
  passage_Plan plan = plan_in(&world);
  Figures made = figures_of(name, &world, &plan.passages.data[0].outcome);
  passage_drop_Plan(&plan);
  free_world(&world);
  return made;
}

static inline Figures replanned(const char *name, World world) {
  passage_Outcome outcome = replan_in(&world);
  Figures made = figures_of(name, &world, &outcome);
  passage_drop_Outcome(&outcome);
  free_world(&world);
  return made;
}

static inline bool blames(int fault, passage_Problem problem) {
  return problem.kind == passage_Problem_bad_request && problem.bad_request.kind == fault;
}

// Says whether a plan and a replan both refuse the request, for this fault.
static inline bool is_refused(int fault, World world) {
  passage_Sea sea = sea_of(&world);
  passage_PlanOrProblem plan =
      passage_plan(&sea, &sloop, &world.request, (passage_IntSlice){&world.departure, 1}, keep_going, NULL);
  passage_OutcomeOrProblem again = passage_replan(&sea, &sloop, &world.request, world.departure, world.tack, keep_going, NULL);
  passage_drop_Sea(&sea);
  free_world(&world);
  return plan.kind == passage_PlanOrProblem_failed && blames(fault, plan.failed) &&
         again.kind == passage_OutcomeOrProblem_failed && blames(fault, again.failed);
}

static inline bool arrives_after(double least, double most, Figures made) {
  return made.kind == passage_Outcome_arrives && least <= made.hours && made.hours <= most;
}

#endif
