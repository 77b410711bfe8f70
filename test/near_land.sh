#!/bin/sh
# Plans through shut ways, and replans around a headland.
. hosts/c/script.sh

build shut replans
start shut
start replans
finish
