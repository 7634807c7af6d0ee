#!/bin/sh
# A call on a large schedule spends most of its time waiting for memory. This counts its misses in a
# simulated cache, which a busy machine doesn't change as it does a time, and compares them with
# those of 93740f9. Valgrind ignores prefetches, so slow/speed.sh still has the last word.
set -eu

if ! command -v valgrind > /dev/null; then
  echo "valgrind isn't installed" > "$SKIP_FILE"
  exit 0
fi

folder=$(mktemp -d)
trap 'rm -rf "$folder"' EXIT
stet build bench/newer_loads.stet -o "$folder/loads"

rules=8760 times=10

# Counts the reads that miss a cache of 256 KB, in a run that makes this call this many times.
misses() {
  valgrind --tool=cachegrind --cache-sim=yes --I1=32768,8,64 --D1=32768,8,64 --LL=262144,8,64 \
    --log-file="$folder/log" --cachegrind-out-file="$folder/counts" \
    "$folder/loads" nothing "$shape" $rules "$1" "$2" > /dev/null || return
  awk '/^events:/ { for (i = 2; i <= NF; i++) if ($i == "DLmr") column = i }
    /^summary:/ && column { count = $column }
    END { print count; exit !count }' "$folder/counts"
}

# Each row has a shape, the percentage of its old misses that it may have, and then each call's old
# misses for every 100 rules. Hidden rules are only allowed enough for rounding.
status=0
while read -r shape percent counts; do
  building=$(misses at 0)
  set -- $counts
  for call in at next_change stretches totals hours_on; do
    total=$(misses $call $times)
    now=$(((total - building) * 100 / (rules * times)))
    if [ $((now * 100)) -gt $(($1 * percent)) ]; then
      echo "$shape $call: $now misses for every 100 rules, against $1 before" >&2
      status=1
    fi
    shift
  done
done <<'END'
prices              110    481   712   712  1577  1058
two_dates           110    651   911   911  1888  1302
seasons             110    601   841   841  1743  1202
monthly             110    588   820   820  1698  1174
nights              110    608   852   846  1763  1234
every_day           110    734  1216  1363  6233  7143
hidden              101    200   425   300   676   450
flat_rate           101    228   478   328   703   478
flat_rate_first     101    228   478   328   703   478
replacing           110    547   789   789  1696  1150
replacing_two_dates 110    723   998   998  2026  1407
replacing_seasons   110    710   963   963  1910  1340
END

exit $status
