#!/bin/sh
# Two tables with the same mappings can be laid out differently, so comparing their parts would give
# callers a wrong answer. A program that tries to has to be refused.
set -eu

mkdir -p tmp
folder=$(mktemp -d tmp/comparing_XXXXXX)
trap 'rm -rf "$folder"' EXIT

# Checks a program that prints this expression about two tables.
check() {
  cat > "$folder/main.stet" <<END
import pagetable { PageTable }

fn main() {
  fresh = PageTable.new()
  var emptied = PageTable.new()
  emptied.map(0x1000, 0x5000)
  _ = emptied.unmap(0x1000)
  Console.print("{$1}")
}
END
  stet check "$folder/main.stet"
}

check 'emptied.page_count == fresh.page_count'
if check 'emptied == fresh'; then
  echo "callers can compare two tables' layouts" >&2
  exit 1
fi
