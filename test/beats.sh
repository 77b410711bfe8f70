#!/bin/sh
# Beats through inlets.
. hosts/c/script.sh

build beats
run beats
run beats 40 24
run beats 1080 4
