// The owner's cases for pilotage. Each route has to keep the rules when its headings are steered.

#include "waters.h"

static World outward(void) { return out_of_inlets(1, 0.5); }

static World piloted(double start, double destination, World world) {
  world.request.pilotage = (passage_Pilotage){start, destination};
  return world;
}

static World between(double from_east, double from_north, double to_east, double to_north, World world) {
  world.request.from = place(from_east, from_north), world.request.to = place(to_east, to_north);
  return world;
}

static World homeward(void) { return piloted(0, 5, between(0, -20, 0, 3, outward())); }

static World with_a_rock(double east, double north, World world) {
  add_land(&world, 1, (passage_Position[]){place(east, north)});
  return world;
}

static World in_light_airs(World world) {
  free(world.wind.flows.data);
  world.wind = steady(world.wind, toward(90, 5));
  return world;
}

static World with_an_engine(World world) {
  world.request.engine = (passage_EngineOrNone){true, {.speed = 6, .fuel_seconds = 10 * HOUR, .max_wind = 8}};
  return world;
}

typedef struct {
  int kind;
  double hours, engine_hours;
} Figures;

static Figures figures_of(const char *name, const World *world, const passage_Outcome *outcome) {
  const passage_Route *route = route_of(outcome);
  if (!route) return (Figures){.kind = outcome->kind};

  Figures made = {outcome->kind, hours_at(route->end), (double)route->engine_seconds / HOUR};
  printf("%s: takes %.3f h, %.3f under engine\n", name, made.hours, made.engine_hours);
  EXPECT(keeps_the_rules(name, world, route));
  return made;
}

static Figures planned(const char *name, World world) {
  passage_Plan plan = plan_in(&world);
  Figures made = figures_of(name, &world, &plan.passages.data[0].outcome);
  passage_drop_Plan(&plan);
  free_world(&world);
  return made;
}

static Figures replanned(const char *name, World world) {
  world.tack = (passage_TackOrNone){true, passage_Tack_starboard};
  passage_Outcome outcome = replan_in(&world);
  Figures made = figures_of(name, &world, &outcome);
  passage_drop_Outcome(&outcome);
  free_world(&world);
  return made;
}

static bool arrives_after(double least, double most, Figures made) {
  return made.kind == passage_Outcome_arrives && least <= made.hours && made.hours <= most;
}

static bool has_no_way(Figures made) { return made.kind == passage_Outcome_no_way_by_water; }

static bool is_bad_pilotage(passage_Problem problem) {
  return problem.kind == passage_Problem_bad_request && problem.bad_request.kind == passage_RequestFault_bad_pilotage;
}

static bool is_refused(World world) {
  passage_Sea sea = sea_of(&world);
  passage_PlanOrProblem plan =
      passage_plan(&sea, &sloop, &world.request, (passage_IntSlice){&world.departure, 1}, keep_going, NULL);
  passage_OutcomeOrProblem again = passage_replan(&sea, &sloop, &world.request, TONIGHT, world.tack, keep_going, NULL);
  passage_drop_Sea(&sea);
  free_world(&world);
  return plan.kind == passage_PlanOrProblem_failed && is_bad_pilotage(plan.failed) &&
         again.kind == passage_OutcomeOrProblem_failed && is_bad_pilotage(again.failed);
}

int main(void) {
  EXPECT(arrives_after(3.26, 3.35, planned("outward", outward())));
  EXPECT(arrives_after(3.26, 3.35, planned("homeward", homeward())));
  EXPECT(has_no_way(planned("outward with no pilotage", piloted(0, 0, outward()))));
  EXPECT(has_no_way(planned("homeward with no pilotage", piloted(0, 0, homeward()))));

  EXPECT(has_no_way(planned("too little pilotage", piloted(3.5, 0, outward()))));
  EXPECT(has_no_way(planned("pilotage at the wrong end", piloted(0, 10, outward()))));
  EXPECT(has_no_way(planned("a narrow inlet", piloted(10, 0, out_of_inlets(1, 0.15)))));

  EXPECT(arrives_after(3.29, 3.45, planned("a rock offshore", with_a_rock(0, -8, outward()))));
  EXPECT(arrives_after(4.45, 4.95, planned("two inlets", piloted(5, 5, between(0, 3, 20, 3, out_of_inlets(2, 0.5))))));

  EXPECT(arrives_after(5.8, 5.95, planned("light airs", in_light_airs(outward()))));
  Figures made = planned("the same with an engine", with_an_engine(in_light_airs(outward())));
  EXPECT(arrives_after(3.8, 3.9, made) && made.engine_hours == made.hours);

  EXPECT(arrives_after(3.05, 3.15, replanned("halfway down", between(0, 1.5, 0, -20, outward()))));
  EXPECT(has_no_way(replanned("the same with no pilotage", piloted(0, 0, between(0, 1.5, 0, -20, outward())))));

  double bad[] = {-1, 10.1, NAN};
  for (size_t i = 0; i < COUNT(bad); i++)
    EXPECT(is_refused(piloted(bad[i], 0, outward())) && is_refused(piloted(5, bad[i], outward())));
}
