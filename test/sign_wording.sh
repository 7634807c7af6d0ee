#!/bin/sh
# Tests the wording of README.md's sign on generated entries.
set -eu
. test/importer/setup.sh

cp "$sign.stet" src/main.stet
cp "$sources/sign.tests.in" src/main.tests
stet test
