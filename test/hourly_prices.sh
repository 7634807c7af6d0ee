#!/bin/sh
# Checks the answers to 10,000 calls of each kind in a year of hourly prices, and to 2,000 lookups
# under a flat rate that replaces the first of four such years. slow/speed.sh times them.
set -eu

folder=$(mktemp -d)
trap 'rm -rf "$folder"' EXIT
stet build bench/loads.stet -o "$folder/loads"
for call in at next_change stretches; do
  echo "$call $("$folder/loads" prices 8760 $call 10000 | cut -d ' ' -f 1)"
done > "$folder/sums"
echo "flat_rate $("$folder/loads" flat_rate 35040 at 2000 | cut -d ' ' -f 1)" >> "$folder/sums"

diff - "$folder/sums" <<'END'
at 43727947
next_change 43737947
stretches 19833
flat_rate 14000
END
