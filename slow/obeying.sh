#!/bin/sh
# Draws more passages of replans than the gate has time for.
. hosts/c/script.sh

build obeying
run obeying drawn $(seq 0 39)
