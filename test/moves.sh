#!/bin/sh
# Has the built program, $PROGRAM, give each of 300 machines a rack while blocks are being copied on
# a slow network, and gives it a few times as long as the same run took with no moves. Working out
# each piece of news in the mail afresh for each move would take far longer.
set -eu
. "$(dirname "$0")/figures.sh"

started=$(date +%s)
printf 'join 300\nwrite 20000\nsettle\n' | "$PROGRAM" --delay 40 > out
limit=$((4 * ($(date +%s) - started + 2)))

{
  printf 'join 300\nwrite 20000\n'
  for machine in $(seq 300); do printf 'move %s rack r%s\nrun 1\n' "$machine" "$machine"; done
  echo settle
} | timeout "$limit" "$PROGRAM" --delay 40 > out

# The groups are as they were, and the only copies are the two that each new block needs.
test "$(last_settle groups fatal copied)" = "200 200 40000"
