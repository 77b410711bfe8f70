#!/bin/sh
# Builds the library for C, and runs its callers. It runs in the package's folder.
set -eu

stet build --lib c passage.stet -o dist/c

compile() {
  cc -O2 -Wall -Wextra -Werror -iquote dist/c "hosts/c/$1.c" dist/c/passage_rt.c dist/c/libpassage.a \
    -pthread -lm -o "dist/$1"
}

compile plotter
dist/plotter > dist/plotter.txt
cat dist/plotter.txt
grep -q "^Leaving Fri 18:00 arrives" dist/plotter.txt
grep -q "^Leaving Mon 18:00 outlasts the forecast" dist/plotter.txt
grep -A1 "^From five miles off the track" dist/plotter.txt | grep -q "arrives"

compile replay
dist/replay 8

compile firmware
dist/firmware
