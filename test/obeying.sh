#!/bin/sh
# Obeys frequent replans for whole passages. It runs in the package's folder.
set -eu

# It has its own build, since the scripts may run side by side.
lib=dist/for-obeying
stet build --lib c passage.stet -o $lib
cc -O2 -Wall -Wextra -Werror -iquote $lib hosts/c/obeying.c $lib/passage_rt.c $lib/libpassage.a \
  -pthread -lm -o dist/obeying

jobs=
for arguments in "" "headland 2" "headland 3" "headland 5" "drawn 7 10 11 16"; do
  dist/obeying $arguments &
  jobs="$jobs $!"
done

status=0
for job in $jobs; do wait "$job" || status=1; done
exit $status
