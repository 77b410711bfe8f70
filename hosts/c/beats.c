// Beats through inlets in winds that there's no point in waiting for. Each route has to keep the
// rules when its headings are steered.
//
// With no arguments, it tests that four set beats arrive in good time and never wait. Otherwise
// they're the first of the beats to draw, and how many.

#include "waters.h"

// From this one on, the drawn inlets are barely wide enough. Even a small shift can be worth
// waiting for there, so the wind is always steady.
enum { NARROWEST = 1000 };

static int failures;

static World beating(double width, int hours, double wind_from, double knots, bool is_leaving) {
  World world = out_of_inlets(1, width);
  world.wind.end = TONIGHT + hours * HOUR;
  blow(&world, wind_from, knots);
  if (!is_leaving) {
    world.request.from = place(0, -20), world.request.to = place(0, 3);
    world.request.pilotage = (passage_Pilotage){.destination = 5};
  }
  return world;
}

// The wind changes evenly to this by the end of the forecast.
static World becoming(double wind_from, double knots, World world) {
  for (size_t i = world.wind.flows.size / 2; i < world.wind.flows.size; i++) world.wind.flows.data[i] = toward(wind_from + 180, knots);
  return world;
}

// Returns the hours that it takes, if it arrives.
static double never_waits(const char *name, World world) {
  passage_Plan plan = plan_in(&world);
  const passage_Outcome *outcome = &plan.passages.data[0].outcome;
  double hours = INFINITY;
  if (outcome->kind == passage_Outcome_arrives) {
    hours = hours_at(outcome->arrives.end);
    printf("%s: takes %.2f h, and waits for %.2f\n", name, hours, hours_idle(&outcome->arrives));
    failures += hours_idle(&outcome->arrives) > 0 || !keeps_the_rules(name, &world, &outcome->arrives);
  } else {
    printf("%s: doesn't arrive\n", name);
  }
  passage_drop_Plan(&plan);
  free_world(&world);
  return hours;
}

// Every other wind is steady, and the rest change by too little to wait for.
static void no_drawn_beat_waits(int first, int count) {
  int arrivals = 0;
  for (int seed = first; seed < first + count; seed++) {
    srand48(seed);
    bool is_leaving = drand48() < 0.5;
    double width = seed < NARROWEST ? drawn(0.45, 1) : drawn(0.27, 0.42), wind_from = 180 * is_leaving + drawn(-35, 35), knots = drawn(7, 18);
    World world = beating(width, 24, wind_from, knots, is_leaving);
    if (seed % 2 && seed < NARROWEST) world = becoming(wind_from + drawn(-1, 1), knots + drawn(-0.5, 0.5), world);

    char name[64];
    snprintf(name, sizeof name, "beat %d, %.2f miles wide in %.0f knots from %.0f", seed, width, knots, wind_from);
    arrivals += isfinite(never_waits(name, world));
  }

  // A dead beat in a narrow inlet may be missed.
  printf("%d of %d beats arrive\n", arrivals, count);
  failures += 2 * arrivals < count;
}

int main(int argc, char **argv) {
  if (argc == 3) {
    no_drawn_beat_waits(atoi(argv[1]), atoi(argv[2]));
    return failures > 0;
  }

  failures += never_waits("outward", beating(0.5, 48, 165, 14, true)) > 7.4;
  failures += never_waits("a short forecast", beating(0.5, 8, 165, 14, true)) > 7.4;
  failures += never_waits("a rising wind", becoming(165, 15, beating(0.5, 48, 165, 14, true))) > 7.4;
  failures += never_waits("homeward", beating(0.6, 48, 20, 8, false)) > 8.15;
  return failures > 0;
}
