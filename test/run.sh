#!/bin/sh
# Runs the built program, $PROGRAM, on a large cluster, which loses a tenth of its machines one at
# a time and then replaces them.
set -eu

{
  printf 'join 90\nwrite 20000\nsettle\n'
  for machine in 3 14 15 9 26 53 58 79 32; do printf 'fail %s\nsettle\n' "$machine"; done
  printf 'join 9\nsettle\n'
} > script

"$PROGRAM" script --room 400 > out
cat out

# At the end there are 90 machines in 60 groups, with no temporary trio and no fragile or lost block.
last=$(awk '$NF == "settle" { row = $2 " " $3 " " $4 " " $5 " " $8 " " $9 } END { print row }' out)
test "$last" = "90 60 60 0 0 0"

code=0
echo 'fail 1' | "$PROGRAM" > out 2> err || code=$?
test "$code" = 2
grep -qF "line 1: there's no machine 1" err
