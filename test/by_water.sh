#!/bin/sh
# Plans passages that go a long way round the land.
. hosts/c/script.sh

build sounds
start sounds 8 12
start sounds
finish
