#!/bin/sh
# Plans and replans with pilotage.
. hosts/c/script.sh

build piloting
run piloting
