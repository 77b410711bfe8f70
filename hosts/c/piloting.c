// Tests which ways in and out of an inlet pilotage opens, and which stay shut. Each route has to keep
// the rules when its headings are steered.

#include "figures.h"

static World outward(void) { return out_of_inlets(1, 0.5); }

static World homeward(void) { return piloted(0, 5, with_ends(0, -20, 0, 3, outward())); }

static World halfway_down(void) { return on_tack(passage_Tack_starboard, with_ends(0, 1.5, 0, -20, outward())); }

static World in_light_airs(World world) {
  free(world.wind.flows.data);
  world.wind = steady(world.wind, toward(90, 5));
  return world;
}

static bool has_no_way(Figures made) { return made.kind == passage_Outcome_no_way_by_water; }

int main(void) {
  EXPECT(arrives_after(3.26, 3.35, planned("outward", outward())));
  EXPECT(arrives_after(3.26, 3.35, planned("homeward", homeward())));
  EXPECT(has_no_way(planned("outward with no pilotage", piloted(0, 0, outward()))));
  EXPECT(has_no_way(planned("homeward with no pilotage", piloted(0, 0, homeward()))));

  EXPECT(has_no_way(planned("too little pilotage", piloted(3.5, 0, outward()))));
  EXPECT(has_no_way(planned("pilotage at the wrong end", piloted(0, 10, outward()))));
  EXPECT(has_no_way(planned("a narrow inlet", piloted(10, 0, out_of_inlets(1, 0.15)))));

  EXPECT(arrives_after(3.29, 3.45, planned("a rock offshore", with_a_rock(0, -8, outward()))));
  EXPECT(arrives_after(4.45, 4.95, planned("two inlets", piloted(5, 5, with_ends(0, 3, 20, 3, out_of_inlets(2, 0.5))))));

  EXPECT(arrives_after(5.8, 5.95, planned("light airs", in_light_airs(outward()))));
  Figures made = planned("the same with an engine", with_an_engine(10 * HOUR, in_light_airs(outward())));
  EXPECT(arrives_after(3.8, 3.9, made) && made.engine_hours == made.hours);

  EXPECT(arrives_after(3.05, 3.15, replanned("halfway down", halfway_down())));
  EXPECT(has_no_way(replanned("the same with no pilotage", piloted(0, 0, halfway_down()))));

  double bad[] = {-1, 10.1, NAN};
  for (size_t i = 0; i < COUNT(bad); i++) {
    EXPECT(is_refused(passage_RequestFault_bad_pilotage, piloted(bad[i], 0, outward())));
    EXPECT(is_refused(passage_RequestFault_bad_pilotage, piloted(5, bad[i], outward())));
  }
}
