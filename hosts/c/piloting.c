// Tests which ways through inlets and gaps pilotage opens, and which stay shut. Each route has to keep
// the rules when its headings are steered.

#include "figures.h"

static World outward(void) { return out_of_inlets(1, 0.5); }

static World homeward(void) { return piloted(0, 5, with_ends(0, -20, 0, 3, outward())); }

static World halfway_down(void) { return on_tack(passage_Tack_starboard, with_ends(0, 1.5, 0, -20, outward())); }

static World in_light_airs(World world) {
  free(world.wind.flows.data);
  world.wind = steady(world.wind, toward(90, 5));
  return world;
}

static bool has_no_way(Figures made) { return made.kind == passage_Outcome_no_way_by_water; }

// It blows 40 knots from 2 miles off the coast, until hour 3.
static passage_Flow gale_offshore(double hour, double latitude, double longitude) {
  (void)longitude;
  return toward(90, hour < 3.5 && latitude < place(0, -1).latitude ? 40 : 14);
}

static void a_gale_is_waited_out_at_the_berth(void) {
  World world = outward();
  free(world.wind.flows.data);
  world.wind.rows = world.wind.columns = 61, world.wind.frames = 49;
  world.wind = filled(world.wind, gale_offshore);
  Figures made = planned("a gale offshore", world);
  EXPECT(arrives_after(6.2, 6.35, made));
  EXPECT(made.first_leg.helm.kind == passage_Helm_heave_to && hours_at(made.first_leg.to) == 3);
}

// The way is round the end of one breakwater, and through a gap of 0.6 miles on its far side.
static World behind_a_breakwater(double pilotage) {
  World world = with_a_breakwater(0, -70, 0, 3, with_a_breakwater(0.6, 0, 70, 0, waters(60, 48, 270)));
  world.request.offing = 1;
  return piloted(pilotage, 0, with_ends(-2, 0, 6, -6, world));
}

int main(void) {
  EXPECT(arrives_after(3.26, 3.35, planned("outward", outward())));
  EXPECT(arrives_after(3.26, 3.35, planned("homeward", homeward())));
  EXPECT(has_no_way(planned("outward with no pilotage", piloted(0, 0, outward()))));
  EXPECT(has_no_way(planned("homeward with no pilotage", piloted(0, 0, homeward()))));

  EXPECT(has_no_way(planned("too little pilotage", piloted(3.5, 0, outward()))));
  EXPECT(has_no_way(planned("pilotage at the wrong end", piloted(0, 10, outward()))));
  EXPECT(has_no_way(planned("a narrow inlet", piloted(10, 0, out_of_inlets(1, 0.15)))));

  EXPECT(arrives_after(3.29, 3.45, planned("a rock offshore", with_a_rock(0, -8, outward()))));
  EXPECT(arrives_after(4.45, 4.95, planned("two inlets", piloted(5, 5, with_ends(0, 3, 20, 3, out_of_inlets(2, 0.5))))));

  EXPECT(arrives_after(5.8, 5.95, planned("light airs", in_light_airs(outward()))));
  Figures made = planned("the same with an engine", with_an_engine(10 * HOUR, in_light_airs(outward())));
  EXPECT(arrives_after(3.8, 3.9, made) && made.engine_hours == made.hours);

  EXPECT(arrives_after(3.05, 3.15, replanned("halfway down", halfway_down())));
  EXPECT(has_no_way(replanned("the same with no pilotage", piloted(0, 0, halfway_down()))));

  a_gale_is_waited_out_at_the_berth();
  EXPECT(arrives_after(0, 2.4, planned("a gap behind a breakwater", behind_a_breakwater(5))));
  EXPECT(has_no_way(planned("the same with too little pilotage", behind_a_breakwater(3))));

  double bad[] = {-1, 10.1, NAN};
  for (size_t i = 0; i < COUNT(bad); i++) {
    EXPECT(is_refused(passage_RequestFault_bad_pilotage, piloted(bad[i], 0, outward())));
    EXPECT(is_refused(passage_RequestFault_bad_pilotage, piloted(5, bad[i], outward())));
  }
}
