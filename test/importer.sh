#!/bin/sh
# Adds the package to a new project, as README.md says to, and releases programs that import it. The
# tests and the demo can't stand in for this, since a package is checked differently from outside.
set -eu

package=$PWD
folder=$(mktemp -d)
trap 'rm -rf "$folder"' EXIT
stet new "$folder/app" tool empty
cd "$folder/app"
stet add "$package" scope/hours

sed -n '/^```stet$/,/^```$/p' "$package/README.md" | grep -v '^```' > src/main.stet
stet release
out/main > printed
diff - printed <<'END'
open, by weekend
closed from 2027-12-25 02:00
2027-12-25 00:00 to 2027-12-25 02:00: open
2027-12-25 02:00 to 2027-12-25 12:00: closed
2027-12-25 12:00 to 2027-12-25 15:00: lunch
2027-12-25 15:00 to 2027-12-26 00:00: closed
open: 120 minutes
closed: 1140 minutes
lunch: 180 minutes
END
