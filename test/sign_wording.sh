#!/bin/sh
# Tests the wording of README.md's sign on generated entries.
set -eu
. importer/setup.sh

cp "$sign.stet" src/main.stet
cp "$sources/sign.tests" src/main.tests
stet test
