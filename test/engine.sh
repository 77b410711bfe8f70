#!/bin/sh
# Plans and replans with an engine.
. hosts/c/script.sh

build motoring light_airs
start motoring
start light_airs 0 7 10 11 12 13 14
finish
