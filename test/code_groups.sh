#!/bin/sh
# Runs bench/code_groups.stet as a user would build it. Its calls have to take under 10 seconds,
# and a .stet script gets a development build, in which the largest takes about that long.
set -eu

work=$(mktemp -d)
trap 'rm -rf "$work"' EXIT

stet build bench/code_groups.stet -o "$work/code_groups"
"$work/code_groups"
