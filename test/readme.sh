#!/bin/sh
# Runs README.md's first example with the built program, $PROGRAM, and expects the output that it shows.
set -eu

readme="$(dirname "$0")/../README.md"
block() { sed -n "/^\`\`\`$1\$/,/^\`\`\`\$/p" "$readme" | grep -v '^```'; }

block sh > setup
block console > shown
mkdir scratch
cd scratch
sh -eu ../setup
sed -n 's/^\$ filer //p' ../shown | while read -r arguments; do
  echo "\$ filer $arguments"
  "$PROGRAM" $arguments 2>&1
done | diff ../shown -
