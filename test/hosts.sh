#!/bin/sh
# Builds the library for C, and runs its callers side by side. It runs in the package's folder.
set -eu

stet build --lib c passage.stet -o dist/c
for caller in plotter replay firmware cases coast eddies greenwich; do
  cc -O2 -Wall -Wextra -Werror -iquote dist/c "hosts/c/$caller.c" dist/c/passage_rt.c \
    dist/c/libpassage.a -pthread -lm -o "dist/$caller"
done

jobs=
start() {
  "$@" &
  jobs="$jobs $!"
}

start dist/plotter > dist/plotter.txt
start dist/replay 0 1 2 3
start dist/replay 4 5 6 7
start dist/firmware
start dist/cases
start dist/coast 24 8 10
start dist/eddies 4 1
start dist/greenwich

status=0
for job in $jobs; do wait "$job" || status=1; done
[ "$status" = 0 ]

cat dist/plotter.txt
grep -q "^Leaving Fri 18:00 arrives" dist/plotter.txt
grep -q "^Leaving Mon 18:00 outlasts the forecast" dist/plotter.txt
grep -A1 "^From five miles off the track" dist/plotter.txt | grep -q "arrives"
grep -q " h under engine$" dist/plotter.txt
grep -q "  MOTOR " dist/plotter.txt
grep -q "^  That burns the least fuel" dist/plotter.txt
