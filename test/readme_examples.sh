#!/bin/sh
# Releases each of README.md's examples, and compares what it prints with what README.md shows.
set -eu
. test/importer/setup.sh

for example in "$examples"/*.stet; do
  echo "$example"
  cp "$example" src/main.stet
  stet release
  out/main > printed
  diff "${example%.stet}.txt" printed
done
