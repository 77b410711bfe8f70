// What the C tests share.
#ifndef TESTING_H
#define TESTING_H

#include "passage.h"
#include <stdio.h>
#include <stdlib.h>

#define EXPECT(condition) \
  if (!(condition)) fprintf(stderr, "line %d: expected %s\n", __LINE__, #condition), exit(1)

static inline bool keep_going(void *context, const passage_Progress *progress) {
  (void)context, (void)progress;
  return true;
}

#endif
