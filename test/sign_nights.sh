#!/bin/sh
# Runs README.md's sign with other late nights.
set -eu
. test/importer/setup.sh

# Takes the night, Friday's line and any file with a further rule. No other line may change.
check_sign() {
  sed -e "s/17:00-01:00/$1/" -e "/^    rules: \[$/r ${3:-/dev/null}" "$sign.stet" > src/main.stet
  stet run > printed
  sed "s/^Friday.*/$2/" "$sign.txt" | diff - printed
}

check_sign 17:00-10:00 'Friday 09:00-Sat 10:00'
check_sign 17:00-24:00 'Friday 09:00-24:00'
check_sign 00:00-24:00 'Friday 00:00-24:00'
check_sign 17:00-06:00 'Friday 09:00-Sat 02:00, Sat 02:30-Sat 06:00' "$sources/night_break.in"
