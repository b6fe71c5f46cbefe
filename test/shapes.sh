#!/bin/sh
# Has the built program, $PROGRAM, grow, repair and rebalance clusters of very different shapes. The
# time that a run takes should follow the copies that it makes, whatever the number of groups or of
# commands, and however the blocks divide. Each of these takes a few seconds at most.
set -eu
. "$(dirname "$0")/figures.sh"

# The arguments are the numbers of machines and blocks, --seats and --room.
check() {
  {
    printf 'join %s\nwrite %s\nsettle\n' "$1" "$2"
    for _ in $(seq 10); do printf 'join 1\nrun 1\nrebalance\n'; done
    printf 'settle\nretire 1 2 3\nsettle\nfail 4 5\nsettle\njoin 5\nsettle\n'
  } | timeout 30 "$PROGRAM" --seats "$3" --room "$4" > out || {
    echo "too slow, or failed: $*"
    exit 1
  }

  test "$(last_settle temporary fragile lost)" = "0 0 0"
}

check 300 30011 2 100
check 300 30011 30 100
check 600 10007 1 1000
check 30 4000 2 1
check 100 12007 2 1
check 100 20011 6 3
