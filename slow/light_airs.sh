#!/bin/sh
# Plans more passages with an engine than the gate has time for.
. hosts/c/script.sh

build light_airs
run light_airs $(seq 0 29)
