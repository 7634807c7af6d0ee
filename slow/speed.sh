#!/bin/sh
# Checks that plain schedules give the same answers as before moving holidays, and are no slower.
# Run it from the project's top, on a machine that's otherwise idle.
set -eu

before_moving_holidays=2c1e2c8

folder=$(mktemp -d)
trap 'rm -rf "$folder"' EXIT
mkdir -p "$folder/source/bench"
git archive $before_moving_holidays | tar -x -C "$folder/source"
cp bench/loads.stet "$folder/source/bench"
(cd "$folder/source" && stet build bench/loads.stet -o "$folder/old")
stet build bench/loads.stet -o "$folder/new"

status=0

# Runs a load through both builds in turn, this many times. Noise only adds time, so each build is
# judged by its best run.
compare() {
  rounds=$1
  shift
  for _ in $(seq "$rounds"); do
    echo "$("$folder/old" "$@") $("$folder/new" "$@")"
  done | awk -v load="$*" '
    NF != 4 || $1 != $3 { fault = "  WRONG" }
    NR == 1 || $2 < old { old = $2 }
    NR == 1 || $4 < new { new = $4 }
    END {
      if (new > old) fault = fault "  SLOWER"
      printf "%-36s %8d us before, %8d us now%s\n", load, old, new, fault
      exit fault != ""
    }' || status=1
}

for call in at next_change stretches; do compare 7 8760 $call 10000; done

exit $status
