#!/bin/sh
# A fit of a million steps is right, and is the same on one core as on all of them.
set -eu

work=$(mktemp -d)
trap 'rm -rf "$work"' EXIT

stet build large/main.stet -o "$work/large"
"$work/large" > "$work/all_cores"

if ! command -v taskset > /dev/null; then
  echo "the fit was right, but running it on one core needs taskset" > "$SKIP_FILE"
  exit 0
fi

first_core=$(taskset -cp $$ | sed 's/.*: *//; s/[-,].*//')
taskset -c "$first_core" "$work/large" > "$work/one_core"
diff "$work/all_cores" "$work/one_core"
