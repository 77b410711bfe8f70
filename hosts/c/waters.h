// The waters that the tests of land, replans and engines share.
// Places are in miles east and north of 50°N 3°W.
#ifndef WATERS_H
#define WATERS_H

#include "skipper.h"

static inline passage_Position place(double east, double north) {
  return (passage_Position){50 + north / 60, -3 + east / 60 / cos(50 * RADIANS)};
}

// Gives a grid the same flow everywhere, which the caller frees.
static inline passage_Grid steady(passage_Grid grid, passage_Flow flow) {
  grid.flows.size = grid.frames * grid.rows * grid.columns;
  grid.flows.data = allocate(grid.flows.size, sizeof flow);
  for (size_t i = 0; i < grid.flows.size; i++) grid.flows.data[i] = flow;
  return grid;
}

// The forecast covers `reach` miles each way, with 14 knots from a bearing. There's no land yet.
static inline World waters(double reach, int hours, double wind_from) {
  passage_Position low = place(-reach, -reach), high = place(reach, reach);
  passage_Grid grid = {.south = low.latitude, .north = high.latitude, .west = low.longitude, .east = high.longitude,
                       .start = TONIGHT, .end = TONIGHT + hours * HOUR, .rows = 2, .columns = 2, .frames = 2};
  return (World){.wind = steady(grid, toward(wind_from + 180, 14)), .departure = TONIGHT,
                 .request = {.max_wind = 25, .offing = 0.5}};
}

static inline void blow(World *world, double wind_from, double knots) {
  free(world->wind.flows.data);
  world->wind = steady(world->wind, toward(wind_from + 180, knots));
}

static inline World with_ends(double from_east, double from_north, double to_east, double to_north, World world) {
  world.request.from = place(from_east, from_north), world.request.to = place(to_east, to_north);
  return world;
}

static inline World piloted(double start, double destination, World world) {
  world.request.pilotage = (passage_Pilotage){start, destination};
  return world;
}

// It makes 6 knots, in up to 8 knots of wind.
static inline World with_an_engine(int64_t fuel_seconds, World world) {
  world.request.engine = (passage_EngineOrNone){true, {.speed = 6, .fuel_seconds = fuel_seconds, .max_wind = 8}};
  return world;
}

static inline World on_tack(passage_Tack tack, World world) {
  world.tack = (passage_TackOrNone){true, tack};
  return world;
}

static inline World with_a_rock(double east, double north, World world) {
  add_land(&world, 1, (passage_Position[]){place(east, north)});
  return world;
}

static inline World with_a_breakwater(double from_east, double from_north, double to_east, double to_north, World world) {
  add_land(&world, 2, (passage_Position[]){place(from_east, from_north), place(to_east, to_north)});
  return world;
}

static inline World off_the_headland(int hours, double east, double north) {
  World world = waters(60, hours, 0);
  add_land(&world, 7, (passage_Position[]){place(-70, 10), place(-1, 10), place(0, 0), place(1, 10), place(70, 10),
                                           place(70, 70), place(-70, 70)});
  world.request.offing = 2, world.request.from = place(east, north), world.request.to = place(15, 4);
  return world;
}

// The way is 80 miles south, and back.
static inline World round_a_headland(int hours) {
  World world = waters(200, hours, 270);
  add_land(&world, 4, (passage_Position[]){place(-5, -80), place(5, -80), place(5, 220), place(-5, 220)});
  world.request.offing = 1, world.request.from = place(-20, 0), world.request.to = place(20, 0);
  return world;
}

// From the berth to 20 miles off the coast, with 5 miles of pilotage. Any second inlet is 20 miles east.
static inline World out_of_inlets(int count, double width) {
  World world = waters(60, 48, 270);
  passage_Position coast[12] = {place(-70, 0)};
  size_t size = 1;
  for (int i = 0; i < count; i++) {
    double west = 20 * i - width / 2, east = 20 * i + width / 2;
    coast[size++] = place(west, 0), coast[size++] = place(west, 3.1);
    coast[size++] = place(east, 3.1), coast[size++] = place(east, 0);
  }
  coast[size++] = place(70, 0), coast[size++] = place(70, 70), coast[size++] = place(-70, 70);
  add_land(&world, size, coast);
  world.request.from = place(0, 3), world.request.to = place(0, -20);
  world.request.offing = 1, world.request.pilotage.start = 5;
  return world;
}

static inline passage_Position position_at(const passage_Route *route, int64_t time) {
  const passage_Waypoint *fix = route->track.data;
  while (fix[1].time < time) fix++;
  return part_way(fix->position, fix[1].position, (double)(time - fix->time) / (fix[1].time - fix->time));
}

static inline double least_room(const World *world, const passage_Route *route, int64_t until) {
  double least = INFINITY;
  for (int64_t time = route->start.time; time <= until; time++) least = fmin(least, miles_from_land(world, position_at(route, time)));
  return least;
}

static inline double hours_at(passage_Waypoint fix) { return (double)(fix.time - TONIGHT) / HOUR; }

// In still water, a boat that steers into the wind waits just as one that's hove to does.
static inline double hours_idle(const passage_Route *route) {
  double hours = 0;
  for (const passage_Leg *leg = route->legs.data; leg < route->legs.data + route->legs.size; leg++) {
    bool is_in_irons = leg->miles < ROUNDING_MILES && leg->to.time - leg->from.time > sloop.tack_seconds;
    if (leg->helm.kind == passage_Helm_heave_to || is_in_irons) hours += hours_at(leg->to) - hours_at(leg->from);
  }
  return hours;
}

#endif
