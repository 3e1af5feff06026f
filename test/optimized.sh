#!/bin/sh
# Builds and runs each program in optimized/. Their limits on time are for optimized code, and a
# script in Stet is built without optimizing. `stet test` doesn't know that they're run from here,
# so it lists them as not tested.
set -e
work=$(mktemp -d)
trap 'rm -rf "$work"' EXIT
for source in test/optimized/*.stet; do
  stet build "$source" -o "$work/program"
  "$work/program"
done
