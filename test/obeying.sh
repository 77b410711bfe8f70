#!/bin/sh
# Obeys frequent replans for whole passages.
. hosts/c/script.sh

build obeying
start obeying
start obeying headland 2
start obeying headland 3
start obeying headland 5
start obeying drawn 7 10 11 16
finish
