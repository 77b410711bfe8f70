#!/bin/sh
# Plans and replans with an engine. It runs in the package's folder.
set -eu

# It has its own build, since the scripts may run side by side.
lib=dist/for-engine
stet build --lib c passage.stet -o $lib
for caller in motoring light_airs; do
  cc -O2 -Wall -Wextra -Werror -iquote $lib "hosts/c/$caller.c" $lib/passage_rt.c $lib/libpassage.a \
    -pthread -lm -o "dist/$caller"
done

dist/motoring &
status=0
dist/light_airs 0 7 10 11 12 13 14 || status=1
wait $! || status=1
exit $status
