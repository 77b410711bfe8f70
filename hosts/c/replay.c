// Sails the returned headings with a simulator of its own, and checks that the boat stays off the
// land, stays within the wind limit and arrives when it was promised.
//
// The simulator is written from README.md and shares no code with the library. It never corrects
// its position, and takes steps of ten seconds, where the library's are ten minutes.
//
// Its argument is how many random seas to try.

#include "invented.h"
#include "testing.h"

enum { STEP_SECONDS = 10, ISLANDS = 8 };

typedef struct {
  passage_Grid wind, current;
  passage_Coast coasts[ISLANDS];
  passage_Request request;
} World;

typedef struct { double east, north, strength; } Sample;

static Sample sample(const passage_Grid *grid, double time, passage_Position at) {
  double place[3] = {(time - grid->start) / (grid->end - grid->start) * (grid->frames - 1),
                     (at.latitude - grid->south) / (grid->north - grid->south) * (grid->rows - 1),
                     (at.longitude - grid->west) / (grid->east - grid->west) * (grid->columns - 1)};
  int64_t sizes[3] = {grid->frames, grid->rows, grid->columns};
  Sample sum = {0};
  for (int corner = 0; corner < 8; corner++) {
    int64_t index = 0;
    double weight = 1;
    for (int axis = 0; axis < 3; axis++) {
      int64_t node = fmax(0, fmin(floor(place[axis]), sizes[axis] - 2)) + (corner >> axis & 1);
      weight *= 1 - fabs(place[axis] - node);
      index = index * sizes[axis] + node;
    }
    passage_Flow flow = grid->flows.data[index];
    sum.east += weight * flow.east;
    sum.north += weight * flow.north;
    sum.strength += weight * hypot(flow.east, flow.north);
  }
  return sum;
}

static double interpolate(const double *keys, const double *values, size_t count, double key) {
  if (key <= keys[0]) return values[0];
  for (size_t i = 1; i < count; i++)
    if (key <= keys[i])
      return values[i - 1] + (values[i] - values[i - 1]) * (key - keys[i - 1]) / (keys[i] - keys[i - 1]);
  return values[count - 1];
}

static double boat_speed(double angle, double wind) {
  double speeds[COUNT(sloop_winds)];
  for (size_t row = 0; row < COUNT(speeds); row++)
    speeds[row] = interpolate(sloop_angles, sloop_speeds + row * COUNT(sloop_angles), COUNT(sloop_angles), angle);
  double pinching = fmax(0, fmin(1, 1 - (sloop_angles[0] - angle) / 10));
  return interpolate(sloop_winds, speeds, COUNT(speeds), wind) * pinching * fmin(1, wind / sloop_winds[0]);
}

static double side(passage_Position a, passage_Position b, passage_Position p) {
  return (b.longitude - a.longitude) * (p.latitude - a.latitude) -
         (b.latitude - a.latitude) * (p.longitude - a.longitude);
}

static bool crosses_land(const World *world, passage_Position from, passage_Position to) {
  for (size_t c = 0; c < ISLANDS; c++) {
    passage_PositionList points = world->coasts[c].points;
    for (size_t i = 0; i < points.size; i++) {
      passage_Position a = points.data[i], b = points.data[(i + 1) % points.size];
      if (side(a, b, from) * side(a, b, to) < 0 && side(from, to, a) * side(from, to, b) <= 0) return true;
    }
  }
  return false;
}

static double miles_between(passage_Position a, passage_Position b) {
  return 60 * hypot(remainder(a.longitude - b.longitude, 360) * cos(a.latitude * RADIANS), a.latitude - b.latitude);
}

// Returns how far the boat ever is from the end of a leg, at the time that was promised for it.
static double replay(const World *world, const passage_Route *route) {
  passage_Position at = world->request.from;
  int64_t time = route->start.time;
  double stray = 0, most_wind = 0;
  for (size_t i = 0; i < route->legs.size; i++) {
    const passage_Leg *leg = &route->legs.data[i];
    EXPECT(leg->from.time == time);
    int64_t under_way = time;
    if (leg->turn.is_some) under_way += leg->turn.value == passage_Turn_tack ? sloop.tack_seconds : sloop.gybe_seconds;

    while (time < leg->to.time) {
      double seconds = fmin(STEP_SECONDS, leg->to.time - time), middle = time + seconds / 2;
      Sample wind = sample(&world->wind, middle, at), ground = sample(&world->current, middle, at);
      if (leg->helm.kind == passage_Helm_steer && time >= under_way) {
        double east = wind.east - ground.east, north = wind.north - ground.north;
        double angle = remainder(atan2(-east, -north) / RADIANS - leg->helm.steer, 360);
        double speed = boat_speed(fabs(angle), hypot(east, north));
        if (speed > 1 && fabs(angle) < 160)
          EXPECT(leg->tack.is_some && leg->tack.value == (angle > 0 ? passage_Tack_starboard : passage_Tack_port));
        ground.east += speed * sin(leg->helm.steer * RADIANS);
        ground.north += speed * cos(leg->helm.steer * RADIANS);
      }

      passage_Position next = {at.latitude + ground.north * seconds / HOUR / 60,
                               at.longitude + ground.east * seconds / HOUR / 60 / cos(at.latitude * RADIANS)};
      EXPECT(!crosses_land(world, at, next));
      EXPECT(wind.strength <= world->request.max_wind && wind.strength <= leg->peak_wind);
      most_wind = fmax(most_wind, wind.strength);
      at = next;
      time += seconds;
    }
    stray = fmax(stray, miles_between(at, leg->to.position));
  }

  EXPECT(time == route->end.time && time <= world->wind.end);
  EXPECT(most_wind <= route->roughest.peak_wind && route->roughest.peak_wind < most_wind + 1);
  return stray;
}

static double phases[6];

// From a near calm to a gale, and shifting by up to 110 degrees each way.
static passage_Flow random_wind(double hour, double latitude, double longitude) {
  double shift = 60 * sin(longitude / 3 + hour / 11 + phases[1]) + 50 * sin(latitude / 1.5 - hour / 17 + phases[2]);
  double knots = 16 + 8 * sin(longitude / 1.6 - hour / 9 + phases[3]) + 7 * sin(latitude + hour / 13 + phases[4]);
  return toward(phases[0] / RADIANS + shift, knots);
}

static passage_Flow random_tide(double hour, double latitude, double longitude) {
  return toward(phases[5] / RADIANS + 12 * longitude, 1.5 * sin(2 * M_PI * hour / 12.42 + latitude));
}

// Each sea is about 400 miles square. They take turns to lie across 0 and 180 degrees of longitude,
// in the north and the south.
static World random_world(int seed) {
  srand48(seed);
  for (size_t i = 0; i < COUNT(phases); i++) phases[i] = 2 * M_PI * drand48();
  double latitude = (double[]){50, -38, 12}[seed % 3], longitude = 180 * (seed % 2);
  double wide = 1 / cos(latitude * RADIANS);
  passage_Grid grid = {
      .south = latitude - 3.3, .north = latitude + 3.3, .west = longitude - 3.3 * wide, .east = longitude + 3.3 * wide,
      .start = TONIGHT, .end = TONIGHT + 84 * HOUR, .rows = 28, .columns = 34, .frames = 29,
  };
  World world = {.wind = filled(grid, random_wind)};
  grid.frames = 85;
  world.current = filled(grid, random_tide);
  for (size_t i = 0; i < ISLANDS; i++)
    world.coasts[i] = island(latitude + 4 * drand48() - 2, longitude + (4 * drand48() - 2) * wide, 3 + 20 * drand48(), 90);
  world.request = (passage_Request){.from = {latitude - 0.5, longitude - 2.9 * wide},
                                    .to = {latitude + 0.5, longitude + 2.9 * wide}, .max_wind = 25, .offing = 0.5};
  return world;
}

// Returns whether the passage arrived.
static bool try_sea(int seed) {
  World world = random_world(seed);
  passage_SeaOrSeaFault sea = passage_Sea_new(&world.wind, (passage_GridOrNone){true, world.current},
                                              (passage_CoastSlice){world.coasts, ISLANDS});
  EXPECT(sea.kind == passage_SeaOrSeaFault_ok);
  int64_t departure = TONIGHT + lrand48() % (6 * HOUR);
  passage_PlanOrProblem plan =
      passage_plan(&sea.ok, &sloop, &world.request, (passage_IntSlice){&departure, 1}, keep_going, NULL);
  EXPECT(plan.kind == passage_PlanOrProblem_ok);

  const passage_Outcome *outcome = &plan.ok.passages.data[0].outcome;
  bool arrives = outcome->kind == passage_Outcome_arrives;
  if (arrives || outcome->kind == passage_Outcome_outlasts_forecast) {
    const passage_Route *route = arrives ? &outcome->arrives : &outcome->outlasts_forecast;
    double stray = replay(&world, route);
    printf("sea %d: %s after %.1f h, and strays %.3f miles\n", seed, arrives ? "arrives" : "outlasts",
           (double)(route->end.time - departure) / HOUR, stray);
    EXPECT(stray < 0.15);
    EXPECT(route->start.time == departure);
    EXPECT(arrives ? miles_between(route->end.position, world.request.to) < 0.101 : route->end.time == world.wind.end);
  } else {
    printf("sea %d: no route (outcome %d)\n", seed, outcome->kind);
  }

  passage_drop_Plan(&plan.ok);
  passage_drop_Sea(&sea.ok);
  free(world.wind.flows.data);
  free(world.current.flows.data);
  for (size_t i = 0; i < ISLANDS; i++) free(world.coasts[i].points.data);
  return arrives;
}

int main(int argc, char **argv) {
  EXPECT(argc == 2);
  int seas = atoi(argv[1]), arrivals = 0;
  for (int seed = 0; seed < seas; seed++) arrivals += try_sea(seed);
  EXPECT(2 * arrivals >= seas);
}
