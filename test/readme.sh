#!/bin/sh
set -e
# README.md's example runs as shown, and gives the report that's shown.
. "$(dirname "$0")/helpers.sh"
readme=$(dirname "$0")/../README.md
mkdir bin
ln -s "$PROGRAM" bin/why-it-fails
ln -s "$BIN/record" bin/record

# block KIND N prints the Nth block of that kind.
block() { awk -v start='```'"$1" -v n="$2" '/^```/ { inside = $0 == start && ++seen == n; next } inside' "$readme"; }

run_block() {
  block sh "$1" > commands
  [ -s commands ] || fail "README.md has no block $1"
  expect_exit 0 env PATH="$here/bin:$PATH" bash -e commands
}

run_block 1
run_block 2
block text 1 | expect_report
expect_exit 1 ./reproduce.sh
expect_text err 'paste: 36: Too many open files'
run_block 3
