#!/bin/sh
# Plans with two million points of coast, and listens for silences. It runs in the package's folder.
set -eu

# It has its own build, since the scripts may run side by side.
lib=dist/for-cancels
stet build --lib c passage.stet -o $lib
cc -O2 -Wall -Wextra -Werror -iquote $lib hosts/c/cancels.c $lib/passage_rt.c $lib/libpassage.a \
  -pthread -lm -o dist/cancels

dist/cancels replan &
status=0
dist/cancels plan || status=1
wait $! || status=1
exit $status
