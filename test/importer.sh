#!/bin/sh
# Adds the package to a new project, as a user would, and runs the example in README.md there.
# The package's own proofs can pass while `stet add` refuses it.
set -eu

package=$PWD
project=$(mktemp -d)
trap 'rm -rf "$project"' EXIT
cd "$project"

stet new . tool empty
stet add "$package" you/mcdc
rm -f src/main.tests
sed -n '/^```stet$/,/^```$/p' "$package/README.md" | grep -v '^```' > src/main.stet
stet run src/main.stet > printed

sed -n '/^This prints:$/,/^demo/s/^    //p' "$package/README.md" > expected
test -s expected
diff expected printed

# A `proved require` on any `pub` function would make each user prove the package's claims again.
stet prove > proved 2>&1 || { cat proved; exit 1; }
if grep '^Proved' proved; then exit 1; fi
