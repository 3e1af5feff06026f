#!/bin/sh
# The limit in cycles/ is for optimized code, and a script in Stet is built without optimizing.
set -e
work=$(mktemp -d)
trap 'rm -rf "$work"' EXIT
stet build cycles/main.stet -o "$work/cycles"
"$work/cycles"
