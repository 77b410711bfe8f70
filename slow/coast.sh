#!/bin/sh
# Draws more coastal passages than the gate has time for. Run it in the package's folder.
set -eu

stet build --lib c passage.stet -o dist/c
cc -O2 -iquote dist/c hosts/c/coast.c dist/c/passage_rt.c dist/c/libpassage.a -pthread -lm -o dist/coast
dist/coast 300 150 150
