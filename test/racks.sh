#!/bin/sh
# Runs the built program, $PROGRAM, on 300 machines in few racks, and gives each run a few times as
# long as one without racks took. A search that tried the trios or seats that racks rule out would
# take far longer.
set -eu
. "$(dirname "$0")/figures.sh"

started=$(date +%s)
printf 'join 300\nsettle\n' | "$PROGRAM" > out
limit=$((4 * ($(date +%s) - started + 2)))

# The arguments are the expected numbers of machines and groups, and then the steps.
check() {
  expected=$1
  shift
  printf '%s\n' "$@" settle | timeout "$limit" "$PROGRAM" > out
  cat out
  test "$(last_settle machines groups)" = "$expected"
}

check '300 0' 'join 150 rack a' 'join 150 rack b' rebalance
check '301 201' 'join 150 rack a' 'join 150 rack b' 'join 1 rack c' rebalance
check '300 200' 'join 298 rack a' 'join 1 rack b' 'join 1 rack c'
check '300 200' 'join 1 rack a' 'join 1 rack b' 'join 100 rack c' 'join 99 rack a' 'join 99 rack b'
check '200 0' 'join 100 rack a' 'join 100 rack b' 'join 100 rack c' 'write 5000' settle 'fail rack b'
