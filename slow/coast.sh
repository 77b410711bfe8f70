#!/bin/sh
# Draws more coastal passages than the gate has time for.
. hosts/c/script.sh

build coast
run coast 300 150 150
