#!/bin/sh
# Plans through shut ways, and replans around a headland. It runs in the package's folder.
set -eu

# It has its own build, since the scripts may run side by side.
lib=dist/for-near-land
stet build --lib c passage.stet -o $lib
for caller in shut replans; do
  cc -O2 -Wall -Wextra -Werror -iquote $lib "hosts/c/$caller.c" $lib/passage_rt.c $lib/libpassage.a \
    -pthread -lm -o "dist/$caller"
done

dist/shut &
status=0
dist/replans || status=1
wait $! || status=1
exit $status
