#!/bin/sh
# Releases an importer with eight types of value, since generic code is checked again for each.
set -eu
. test/importer/setup.sh

cp "$sources/value_types.stet.in" src/main.stet
stet release > report
out/main

# A proof that's left to the importer can take a minute, or fail for a type that wasn't tried here.
if grep '^Proved' report; then
  echo "The importer had to prove some of the package's claims." >&2
  exit 1
fi
