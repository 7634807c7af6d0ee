#!/bin/sh
# Checks the answers to 10,000 calls of each kind in a year of hourly prices. slow/speed.sh times them.
set -eu

folder=$(mktemp -d)
trap 'rm -rf "$folder"' EXIT
stet build bench/loads.stet -o "$folder/loads"
for call in at next_change stretches; do
  echo "$call $("$folder/loads" prices 8760 $call 10000 | cut -d ' ' -f 1)"
done > "$folder/sums"

diff - "$folder/sums" <<'END'
at 43727947
next_change 43737947
stretches 19833
END
