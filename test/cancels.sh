#!/bin/sh
# Plans with two million points of coast, and listens for silences.
. hosts/c/script.sh

build cancels
start cancels replan
start cancels plan
finish
