#!/bin/sh
# Beats through inlets. It runs in the package's folder.
set -eu

# It has its own build, since the scripts may run side by side.
lib=dist/for-beats
stet build --lib c passage.stet -o $lib
cc -O2 -Wall -Wextra -Werror -iquote $lib hosts/c/beats.c $lib/passage_rt.c $lib/libpassage.a \
  -pthread -lm -o dist/beats

dist/beats
dist/beats 40 24
dist/beats 1080 4
