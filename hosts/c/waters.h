// The waters of the owner's cases. Places are in miles east and north of 50°N 3°W.
#ifndef WATERS_H
#define WATERS_H

#include "skipper.h"

static inline passage_Position place(double east, double north) {
  return (passage_Position){50 + north / 60, -3 + east / 60 / cos(50 * RADIANS)};
}

// Gives a grid the same flow everywhere, which the caller frees.
static inline passage_Grid steady(passage_Grid grid, passage_Flow flow) {
  grid.flows.size = grid.frames * grid.rows * grid.columns;
  grid.flows.data = allocate(grid.flows.size, sizeof flow);
  for (size_t i = 0; i < grid.flows.size; i++) grid.flows.data[i] = flow;
  return grid;
}

// The forecast covers `reach` miles each way, with 14 knots from a bearing. There's no land yet.
static inline World waters(double reach, int hours, double wind_from) {
  passage_Position low = place(-reach, -reach), high = place(reach, reach);
  passage_Grid grid = {.south = low.latitude, .north = high.latitude, .west = low.longitude, .east = high.longitude,
                       .start = TONIGHT, .end = TONIGHT + hours * HOUR, .rows = 2, .columns = 2, .frames = 2};
  return (World){.wind = steady(grid, toward(wind_from + 180, 14)), .departure = TONIGHT,
                 .request = {.max_wind = 25, .offing = 0.5}};
}

static inline double hours_at(passage_Waypoint fix) { return (double)(fix.time - TONIGHT) / HOUR; }

// In still water, a boat that steers into the wind waits just as one that's hove to does.
static inline double hours_idle(const passage_Route *route) {
  double hours = 0;
  for (const passage_Leg *leg = route->legs.data; leg < route->legs.data + route->legs.size; leg++) {
    bool is_in_irons = leg->miles < ROUNDING_MILES && leg->to.time - leg->from.time > sloop.tack_seconds;
    if (leg->helm.kind == passage_Helm_heave_to || is_in_irons) hours += hours_at(leg->to) - hours_at(leg->from);
  }
  return hours;
}

#endif
