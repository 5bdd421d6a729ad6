#!/bin/sh
# Follows README.md's Getting started, and compares what's printed with what it shows.
set -eu

package=$(cd "$(dirname "$0")/.." && pwd)
work=$(mktemp -d)
trap 'rm -rf "$work"' EXIT
ln -s "$package" "$work/forgiving"
cd "$work"

# Prints README.md's code block of this number, counting from 1.
block() {
  awk -v wanted="$1" '/^```/ { fences++; next } fences == 2 * wanted - 1' "$package/README.md"
}

eval "$(block 1)" >/dev/null </dev/null
block 2 >src/main.stet
eval "$(block 3)" >"$work/printed"
block 4 | diff - "$work/printed"
