#!/bin/sh
# Runs the built program, $PROGRAM, in an empty folder.
set -eu

printf 'floor 4 1\nrack A01 3 0 1 1\nprobe a 0.5 0.5 20\nprobe b 2.5 0.5 30\n' > plan
"$PROGRAM" fill plan --cell 1 --threshold 27 --out grid > alarms
test "$(od -An -tx1 -j16 grid)" = ' 00 4d 40 4e 80 4f 00 7e'
test "$(tail -n +2 alarms)" = '2,0,2.500,0.500,30.000'

# The grid can't go where the list goes.
status=0
"$PROGRAM" fill plan --cell 1 --threshold 27 --out /dev/stdout > both 2> message || status=$?
test "$status" = 1
test ! -s both
test "$(cat message)" = 'heatmap: the grid and the list would both go to standard output'

# Nor can it go where the warnings go.
printf 'floor 4 1\naisle cold 0 0 3 1\nrack R 3 0 1 1\nprobe a 0 0 30\nprobe b 3 0 dead\n' > plan
for out in e.grid /dev/stderr; do
  status=0
  "$PROGRAM" fill plan --cell 0.3 --threshold 27 --racks --out "$out" > list 2> e.grid || status=$?
  test "$status" = 1
  test ! -s list
  test "$(cat e.grid)" = 'heatmap: the grid and the warnings would both go to standard error'
done
