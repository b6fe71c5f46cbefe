#!/bin/sh
# Gives the built program, $PROGRAM, a step that it has to refuse.
set -eu

code=0
echo 'fail 1' | "$PROGRAM" > out 2> err || code=$?
test "$code" = 2
grep -qF "line 1: there's no machine 1" err
