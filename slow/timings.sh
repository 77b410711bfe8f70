#!/bin/sh
# Prints the times and the memory that README.md gives. Run it on a quiet machine.
. hosts/c/script.sh

build timings
for passage in $(seq 0 9); do run timings "$passage"; done
