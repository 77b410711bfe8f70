#!/bin/sh
# Draws more passages of replans than the gate has time for. Run it in the package's folder.
set -eu

stet build --lib c passage.stet -o dist/c
cc -O2 -iquote dist/c hosts/c/obeying.c dist/c/passage_rt.c dist/c/libpassage.a -pthread -lm -o dist/obeying
dist/obeying drawn $(seq 0 39)
