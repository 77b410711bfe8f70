#!/bin/sh
# Runs the demo, tries what firmware relies on, and steers routes through many kinds of sea.
. hosts/c/script.sh

build plotter replay firmware quays_and_shifts coast eddies greenwich
printed=$out/plotter.txt
start plotter > "$printed"
start replay 0 1 2 3
start replay 4 5 6 7
start firmware
start quays_and_shifts
start coast 24 8 10
start eddies 4 1
start greenwich
finish

cat "$printed"
grep -q "^Leaving Fri 18:00 arrives" "$printed"
grep -q "^Leaving Mon 18:00 outlasts the forecast" "$printed"
grep -A1 "^From five miles off the track" "$printed" | grep -q "arrives"
grep -q " h under engine$" "$printed"
grep -q "  MOTOR " "$printed"
grep -q "^  That burns the least fuel" "$printed"
