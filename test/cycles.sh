#!/bin/sh
# The limit in optimized/cycles.stet is for optimized code, and a script in Stet is built without
# optimizing.
set -e
work=$(mktemp -d)
trap 'rm -rf "$work"' EXIT
stet build test/optimized/cycles.stet -o "$work/cycles"
"$work/cycles"
