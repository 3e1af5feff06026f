#!/bin/sh
# Runs README.md's first commands in an empty folder, and expects the output that it shows.
set -eu

export PAGETABLE="$PWD"
work=$(mktemp -d)
trap 'rm -rf "$work"' EXIT

# Prints the first block of code that's marked with this language.
block() {
  awk -v fence="\`\`\`$1" 'inside && /^```/ { exit } inside; $0 == fence { inside = 1 }' README.md
}

block sh > "$work/commands"
block text > "$work/expected"
mkdir "$work/example"
cd "$work/example"
sh -eu ../commands > ../printed
tail -n 3 ../printed | diff ../expected -
