#!/bin/sh
# Draws more passages among headlands than the gate has time for.
. hosts/c/script.sh

build sounds
run sounds $(seq 0 15)
