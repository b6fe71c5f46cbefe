#!/bin/sh
# Watches the built program, $PROGRAM, copy many blocks, sit idle, lose some, and get stuck behind a
# cut. That takes a few seconds, and would take many minutes if each tick looked at every block.
set -eu

printf 'join 30\nwrite 100000\nsettle\nrun 100000\n' > script
printf 'fail 1 2 3\ncut 4\nrun 20000\nheal\nsettle\nrun 100000\n' >> script
"$PROGRAM" script --room 10000 > plain
timeout 60 "$PROGRAM" script --room 10000 --watch > watched

test "$(grep -c '\.\.\.$' watched)" -gt 1000
grep -v '\.\.\.$' watched | diff plain -
