#!/bin/sh
# Runs README.md's example in a new program, and expects it to print what README.md shows.
set -eu
package=$PWD
scratch=$(mktemp -d)
trap 'rm -rf "$scratch"' EXIT

block() { sed -n "/^\`\`\`$1\$/,/^\`\`\`\$/p" "$package/README.md" | sed '1d;$d'; }

stet new "$scratch/example" tool empty
cd "$scratch/example"
stet add "$package" wear/sampleclock
block stet > src/main.stet
stet run src/main.stet > ../printed
block text | diff - ../printed
