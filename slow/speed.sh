#!/bin/sh
# Checks that the package gives the same answers as it did, and is no slower. Plain schedules are
# compared with the commit before moving holidays. Those holidays, `hours_on` and large schedules on
# their replaced days are compared with a later one. Run it from the project's top, on a machine
# that's otherwise idle. To compare both with another commit, name it as the argument.
set -eu

folder=$(mktemp -d)
trap 'rm -rf "$folder"' EXIT

# Builds a program of bench/ against the package at this commit, and against the working tree.
build_both() {
  program=$1 baseline=$2
  mkdir -p "$folder/$program/bench"
  git archive "$baseline" | tar -x -C "$folder/$program"
  cp bench/* "$folder/$program/bench"
  (cd "$folder/$program" && stet build "bench/$program.stet" -o "$folder/old")
  stet build "bench/$program.stet" -o "$folder/new"
}

status=0

# Runs a load through both builds in turn, this many times. Noise only adds time, so each build is
# judged by its best run. The new one may take this percentage of the old one's time.
compare() {
  rounds=$1 percent=$2
  shift 2
  for _ in $(seq "$rounds"); do
    echo "$("$folder/old" "$@") $("$folder/new" "$@")"
  done | awk -v load="$*" -v percent="$percent" '
    NF != 4 || $1 != $3 { fault = "  WRONG" }
    NR == 1 || $2 < old { old = $2 }
    NR == 1 || $4 < new { new = $4 }
    END {
      if (new * 100 > old * percent) fault = fault "  SLOWER"
      printf "%-56s %8d us before, %8d us now%s\n", load, old, new, fault
      exit fault != ""
    }' || status=1
}

build_both loads "${1:-2c1e2c8}"
for call in at next_change stretches; do compare 7 100 prices 8760 $call 10000; done

# These runs are short, so a tenth is allowed for noise. The sizes go from one rule to more than a
# core's cache holds, since a larger Rule costs nothing until they no longer fit.
for shape in prices two_dates seasons monthly nights every_day hidden \
  replacing replacing_two_dates replacing_seasons; do
  for size in 1 7 365 5000 8760 35040; do
    for call in at next_change stretches totals; do
      compare 15 110 $shape $size $call $((1000000 / (size + 5)))
    done
  done
done

build_both newer_loads "${1:-93740f9}"
compare 15 110 nothing flat_rate 35040 at 2000
for shape in hidden flat_rate flat_rate_first; do
  for size in 17520 35040; do
    for call in at next_change stretches totals hours_on; do
      compare 15 110 nothing $shape $size $call 100
    done
  done
done

for extra in nothing shift easter more_days substitutes everything; do
  for shape in prices nights replacing replacing_seasons; do
    for size in 1 7 365 8760; do
      for call in at next_change stretches totals hours_on; do
        compare 15 110 $extra $shape $size $call $((100000 / (size + 5)))
      done
    done
  done
done

exit $status
