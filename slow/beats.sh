#!/bin/sh
# Draws more beats through inlets than the gate has time for.
. hosts/c/script.sh

build beats
run beats 0 300
run beats 1000 160
