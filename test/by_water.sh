#!/bin/sh
# Plans passages that go a long way round the land. It runs in the package's folder.
set -eu

# It has its own build, since the scripts may run side by side.
lib=dist/for-by-water
stet build --lib c passage.stet -o $lib
cc -O2 -Wall -Wextra -Werror -iquote $lib hosts/c/sounds.c $lib/passage_rt.c $lib/libpassage.a \
  -pthread -lm -o dist/sounds

dist/sounds 8 12 &
status=0
dist/sounds || status=1
wait $! || status=1
exit $status
