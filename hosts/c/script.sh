# What the scripts in test/ and slow/ share. They read it with `.`, and run in the package's folder.
set -eu

# Each script has its own folder, since they may run side by side.
out=dist/$(basename "$(dirname "$0")")/$(basename "$0" .sh)

# Builds the library and some of the callers in hosts/c, into $out.
build() {
  stet build --lib c passage.stet -o "$out"
  for caller; do
    cc -O2 -Wall -Wextra -Werror -iquote "$out" "hosts/c/$caller.c" "$out/passage_rt.c" \
      "$out/libpassage.a" -pthread -lm -o "$out/$caller"
  done
}

# Runs a caller, with its arguments.
run() {
  caller=$1
  shift
  "$out/$caller" "$@"
}

# Runs one in the background, until `finish`.
started=
start() {
  run "$@" &
  started="$started $!"
}

# Waits for all that were started, and fails if any of them did.
finish() {
  status=0
  for job in $started; do wait "$job" || status=1; done
  return $status
}
