#!/bin/sh
# Runs the built program, $PROGRAM, with thousands of groups, which takes a few seconds at most.
set -eu
. "$(dirname "$0")/figures.sh"

printf 'join 60\nwrite 8400\nsettle\n' | timeout 20 "$PROGRAM" --room 1 > out
test "$(last_settle tick machines groups copied)" = "426 60 8400 16800"

printf 'join 300\nwrite 20000\nsettle\n' | timeout 20 "$PROGRAM" --seats 20 > out
test "$(last_settle tick machines groups copied)" = "248 300 2000 40000"
