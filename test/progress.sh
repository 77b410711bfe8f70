#!/bin/sh
# Records the progress that plans and replans report.
. hosts/c/script.sh

build progress
run progress
