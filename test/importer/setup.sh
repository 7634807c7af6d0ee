# Adds the package to a new project, as README.md says to, and goes there. The tests and the demo
# can't stand in for that, since a package is checked differently from outside.
#
# Scripts in test/ read this in. They find this folder's files in $sources, and README.md's examples
# in $examples. Each is named after its heading: HEADING.stet, and HEADING.txt for what it prints.
# The Stet here only builds in that project, so its files end in .in, and stet leaves them alone.

package=$PWD
folder=$(mktemp -d)
trap 'rm -rf "$folder"' EXIT
sources=$package/test/importer
examples=$folder/examples
sign="$examples/A week's sign"

mkdir "$examples"
awk -v folder="$examples" '
  /^```$/ { file = ""; next }
  file { print > file; next }
  /^#+ / { heading = $0; sub(/^#+ /, "", heading); gsub("/", " ", heading) }
  /^```stet$/ {
    name = folder "/" heading (seen[heading]++ ? " " seen[heading] : "")
    file = name ".stet"
  }
  /^```text$/ { file = name ".txt" }
' README.md

stet new "$folder/app" tool empty
cd "$folder/app"
stet add "$package" scope/hours
