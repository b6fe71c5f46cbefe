#!/bin/sh
# Runs the built program, $PROGRAM, on a large cluster, which loses a tenth of its machines one at
# a time and then replaces them.
set -eu
. "$(dirname "$0")/figures.sh"

{
  printf 'join 90\nwrite 20000\nsettle\n'
  for machine in 3 14 15 9 26 53 58 79 32; do printf 'fail %s\nsettle\n' "$machine"; done
  printf 'join 9\nsettle\n'
} > script

"$PROGRAM" script --room 400 > out
cat out

test "$(last_settle machines groups fatal)" = "90 60 60"
test "$(last_settle temporary fragile lost)" = "0 0 0"
