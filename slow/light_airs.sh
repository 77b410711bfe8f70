#!/bin/sh
# Plans more passages with an engine than the gate has time for. Run it in the package's folder.
set -eu

stet build --lib c passage.stet -o dist/c
cc -O2 -iquote dist/c hosts/c/light_airs.c dist/c/passage_rt.c dist/c/libpassage.a -pthread -lm -o dist/light_airs
dist/light_airs $(seq 0 29)
