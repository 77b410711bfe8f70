#!/bin/sh
# Draws more passages among eddies than the gate has time for.
. hosts/c/script.sh

build eddies
run eddies 150 12
