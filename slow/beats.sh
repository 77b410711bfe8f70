#!/bin/sh
# Draws more beats through inlets than the gate has time for. Run it in the package's folder.
set -eu

stet build --lib c passage.stet -o dist/c
cc -O2 -iquote dist/c hosts/c/beats.c dist/c/passage_rt.c dist/c/libpassage.a -pthread -lm -o dist/beats
dist/beats 0 300
dist/beats 1000 160
