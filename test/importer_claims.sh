#!/bin/sh
# Proves an importer's claims, which are stated in the package's terms.
set -eu
. test/importer/setup.sh

cp "$sources/claims.stet.in" src/main.stet
stet prove
