#!/bin/sh
# Proves an importer's claims, which are stated in the package's terms.
set -eu
. importer/setup.sh

cp "$sources/claims.stet" src/main.stet
stet prove
