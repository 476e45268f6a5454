#!/bin/sh
# Runs the built program, $PROGRAM, in an empty folder.
set -eu

printf 'floor 4 1\nrack A01 3 0 1 1\nprobe a 0.5 0.5 20\nprobe b 2.5 0.5 30\n' > plan
"$PROGRAM" fill plan --cell 1 --threshold 27 --out grid > alarms
test "$(od -An -tx1 -j16 grid)" = ' 00 4d 40 4e 80 4f 00 7e'
test "$(tail -n +2 alarms)" = '2,0,2.500,0.500,30.000'
