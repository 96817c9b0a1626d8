#!/bin/sh
# Runs test/built/memory.stet in an optimized build. In a development build the peak keeps rising from
# one case to the next, even at the same size, so it isn't that of any one comparison.
set -eu

program=$(mktemp -d)
trap 'rm -rf "$program"' EXIT
stet build test/built/memory.stet -o "$program/memory"
"$program/memory"
