#!/bin/sh
# Plans and replans with an engine. It runs in the package's folder.
set -eu

# It has its own build, since the scripts may run side by side.
lib=dist/for-engine
stet build --lib c passage.stet -o $lib
cc -O2 -Wall -Wextra -Werror -iquote $lib hosts/c/motoring.c $lib/passage_rt.c $lib/libpassage.a \
  -pthread -lm -o dist/motoring

dist/motoring
