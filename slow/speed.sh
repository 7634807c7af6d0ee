#!/bin/sh
# Checks that plain schedules give the same answers as before moving holidays, and are no slower.
# Run it from the project's top, on a machine that's otherwise idle. To compare with another
# commit, name it as the argument.
set -eu

baseline=${1:-2c1e2c8}

folder=$(mktemp -d)
trap 'rm -rf "$folder"' EXIT
mkdir -p "$folder/source/bench"
git archive "$baseline" | tar -x -C "$folder/source"
cp bench/loads.stet "$folder/source/bench"
(cd "$folder/source" && stet build bench/loads.stet -o "$folder/old")
stet build bench/loads.stet -o "$folder/new"

status=0

# Runs a load through both builds in turn, this many times. Noise only adds time, so each build is
# judged by its best run. The new one may take this percentage of the old one's time.
compare() {
  rounds=$1 percent=$2
  shift 2
  for _ in $(seq "$rounds"); do
    echo "$("$folder/old" "$@") $("$folder/new" "$@")"
  done | awk -v load="$*" -v percent="$percent" '
    NF != 4 || $1 != $3 { fault = "  WRONG" }
    NR == 1 || $2 < old { old = $2 }
    NR == 1 || $4 < new { new = $4 }
    END {
      if (new * 100 > old * percent) fault = fault "  SLOWER"
      printf "%-44s %8d us before, %8d us now%s\n", load, old, new, fault
      exit fault != ""
    }' || status=1
}

for call in at next_change stretches; do compare 7 100 prices 8760 $call 10000; done

# These runs are short, so a tenth is allowed for noise. The sizes go from one rule to more than a
# core's cache holds, since a larger Rule costs nothing until they no longer fit.
for shape in prices two_dates seasons monthly nights every_day hidden \
  replacing replacing_two_dates replacing_seasons; do
  for size in 1 7 365 5000 8760 35040; do
    for call in at next_change stretches totals; do
      compare 15 110 $shape $size $call $((1000000 / (size + 5)))
    done
  done
done

exit $status
