#!/bin/sh
# Has the built program, $PROGRAM, add machines one at a time to a cluster with many blocks. That
# takes a few seconds, whether or not the blocks divide evenly among the groups.
set -eu
. "$(dirname "$0")/figures.sh"

# The arguments are the numbers of machines, blocks and later joins.
script() {
  printf 'join %s\nwrite %s\nsettle\n' "$1" "$2"
  for _ in $(seq "$3"); do echo 'join 1'; done
  echo settle
}

started=$(date +%s)
script 280 60000 20 | "$PROGRAM" > out
test "$(last_settle tick machines groups copied)" = "1141 300 600 132000"
limit=$((2 * ($(date +%s) - started + 4)))

script 280 59999 20 | timeout "$limit" "$PROGRAM" > out
test "$(last_settle tick machines groups copied)" = "1151 300 600 131998"

script 30 60000 270 | timeout 30 "$PROGRAM" --room 3000 > out
test "$(last_settle tick machines groups copied)" = "10155 300 200 284149"
