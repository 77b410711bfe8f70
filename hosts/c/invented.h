// An invented sea, its weather and a boat, in place of a plotter's charts and GRIB files.
#ifndef INVENTED_H
#define INVENTED_H

#include "passage.h"
#include <math.h>
#include <stdlib.h>

#define COUNT(array) (sizeof(array) / sizeof *(array))
#define HOUR 3600
#define RADIANS (M_PI / 180)

// 18:00 UTC on Friday 4 June 2027.
#define TONIGHT INT64_C(1812132000)

static double sloop_angles[] = {42, 52, 60, 75, 90, 110, 120, 135, 150, 165, 180};
static double sloop_winds[] = {6, 10, 14, 20, 25};
static double sloop_speeds[] = {
    3.3, 4.0, 4.3, 4.6, 4.7, 4.6, 4.4, 3.9, 3.2, 2.8, 2.6,
    4.8, 5.6, 5.9, 6.2, 6.4, 6.4, 6.2, 5.7, 4.9, 4.4, 4.1,
    5.4, 6.2, 6.5, 6.8, 7.0, 7.2, 7.1, 6.8, 6.3, 5.8, 5.5,
    5.6, 6.5, 6.8, 7.2, 7.6, 7.9, 8.0, 7.9, 7.4, 7.0, 6.8,
    5.5, 6.5, 6.9, 7.4, 7.9, 8.3, 8.6, 8.7, 8.3, 7.9, 7.6,
};

// A capacity of 0 tells the library that a list is the caller's own.
static const passage_Boat sloop = {
    .angles = {sloop_angles, COUNT(sloop_angles), 0},
    .winds = {sloop_winds, COUNT(sloop_winds), 0},
    .speeds = {sloop_speeds, COUNT(sloop_speeds), 0},
    .tack_seconds = 120,
    .gybe_seconds = 60,
};

static inline void *allocate(size_t count, size_t size) {
  void *memory = calloc(count, size);
  if (!memory) abort();
  return memory;
}

static inline passage_Flow toward(double bearing, double knots) {
  return (passage_Flow){knots * sin(bearing * RADIANS), knots * cos(bearing * RADIANS)};
}

typedef passage_Flow Weather(double hour, double latitude, double longitude);

// Gives a grid its flows, which the caller frees.
static inline passage_Grid filled(passage_Grid grid, Weather *weather) {
  grid.flows.size = grid.frames * grid.rows * grid.columns;
  passage_Flow *flow = grid.flows.data = allocate(grid.flows.size, sizeof *flow);
  for (int frame = 0; frame < grid.frames; frame++)
    for (int row = 0; row < grid.rows; row++)
      for (int column = 0; column < grid.columns; column++)
        *flow++ = weather((double)(grid.end - grid.start) / HOUR * frame / (grid.frames - 1),
                          grid.south + (grid.north - grid.south) * row / (grid.rows - 1),
                          grid.west + (grid.east - grid.west) * column / (grid.columns - 1));
  return grid;
}

// A ragged island about `radius` miles from its middle to its shore. The caller frees its points.
static inline passage_Coast island(double latitude, double longitude, double radius, size_t count) {
  passage_Position *points = allocate(count, sizeof *points);
  for (size_t i = 0; i < count; i++) {
    double angle = 2 * M_PI * i / count;
    double reach = radius / 60 * (1 + 0.3 * sin(3 * angle + radius) + 0.1 * sin(11 * angle));
    points[i].latitude = latitude + reach * cos(angle);
    points[i].longitude = longitude + reach * sin(angle) / cos(latitude * RADIANS);
  }
  return (passage_Coast){{points, count, 0}};
}

// A headwind that veers to the northwest tomorrow, as a depression crosses the route.
static inline passage_Flow crossing_wind(double hour, double latitude, double longitude) {
  double from = 235 + 95 / (1 + exp((26 + 2 * (longitude + 20) - hour) / 4));
  double east = (longitude - (-25 + hour / 5)) * 42, north = (latitude - 46.4) * 60;
  return toward(from + 180, 13 + 24 * exp(-(east * east + north * north) / (2 * 65 * 65)));
}

static inline passage_Flow crossing_tide(double hour, double latitude, double longitude) {
  return toward(60 + 8 * (longitude + 20), 1.2 * sin(2 * M_PI * hour / 12.42 + latitude));
}

// Five days of forecast, every quarter of a degree.
static const passage_Grid crossing_grid = {
    .south = 42, .north = 49, .west = -26, .east = -14,
    .start = TONIGHT, .end = TONIGHT + 120 * HOUR,
    .rows = 29, .columns = 49, .frames = 121,
};

// About 380 miles to the southwest.
static const passage_Request crossing = {
    .from = {47.2, -16.0}, .to = {44.0, -23.8}, .max_wind = 25, .offing = 1,
};

// A ridge of high pressure lies across the crossing's waters, until a northwesterly fills in tomorrow.
static inline passage_Flow ridge_wind(double hour, double latitude, double longitude) {
  double across = (latitude - 46.55) * 60 + (longitude + 16.6) * 20;
  double breeze = 9 * (1 - exp(-across * across / (2 * 14 * 14)));
  return toward(135, breeze + (13 - breeze) / (1 + exp((22 - hour) / 2)));
}

enum { CROSSING_ISLANDS = 4 };

static inline void crossing_islands(passage_Coast *coasts, size_t points) {
  coasts[0] = island(47.6, -15.3, 24, points);
  coasts[1] = island(45.9, -19.0, 22, points);
  coasts[2] = island(44.7, -21.6, 12, points);
  coasts[3] = island(43.6, -24.3, 20, points);
}

#endif
