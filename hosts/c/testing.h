// What the C tests share.
#ifndef TESTING_H
#define TESTING_H

#include "passage.h"
#include <stdio.h>
#include <stdlib.h>

#define EXPECT(condition) \
  if (!(condition)) fprintf(stderr, "%s:%d: expected %s\n", __FILE__, __LINE__, #condition), exit(1)

// Draws a number by drand48, which the caller seeds.
static inline double drawn(double low, double high) { return low + (high - low) * drand48(); }

static inline bool keep_going(void *context, const passage_Progress *progress) {
  (void)context, (void)progress;
  return true;
}

#endif
