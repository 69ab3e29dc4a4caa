#!/bin/sh
# Adds the package to a new project, as a user would, and runs each example in README.md there.
# The package's own proofs can pass while `stet add` refuses it.
set -eu

package=$PWD
work=$(mktemp -d)
trap 'rm -rf "$work"' EXIT
cd "$work"

# Each example is a whole program. What it prints is indented, below the line "This prints:".
awk '
  /^```stet$/ { count += 1; file = "example" count ".code"; next }
  /^```$/ { file = ""; next }
  file != "" { print > file; next }
  /^This prints:$/ { is_output = 1; next }
  is_output && /^    / { print substr($0, 5) > ("example" count ".printed"); next }
  /./ { is_output = 0 }
' "$package/README.md"

stet new project tool empty
cd project
stet add "$package" you/mcdc
rm -f src/main.tests

for example in ../example*.code; do
  cp "$example" src/main.stet
  stet run src/main.stet > ../printed
  diff "${example%.code}.printed" ../printed

  # A `proved require` on any `pub` function would make each user prove the package's claims again.
  # One that other modules need is `internal` instead.
  stet prove > ../proved 2>&1 || { cat ../proved; exit 1; }
  if grep '^Proved' ../proved; then exit 1; fi
done
