#!/bin/sh
# Runs the built program, $PROGRAM, on the example, and checks that links can't hide an input.
set -eu

examples=$(dirname "$0")/../examples
cp "$examples/arm.ply" "$examples/arm_simple.ply" .

summary=$("$PROGRAM" arm.ply arm_simple.ply -o out.ply --report list.csv --exclude 1)
test "$summary" = "15 direct, 1 filled in, 1 place to inspect"
grep -qx '1,6,4.5,-1.5,-1.5,filled,too_far,0.0,no' list.csv

ln -s arm.ply soft.ply
ln arm.ply hard.ply
for link in soft.ply hard.ply; do
  code=0
  "$PROGRAM" arm.ply arm_simple.ply -o "$link" --report list.csv 2> err || code=$?
  test "$code" = 2
  grep -q "$link would overwrite arm.ply" err
done

cmp arm.ply "$examples/arm.ply"

# A mesh that's sent down a pipe can be read at the other end.
"$PROGRAM" arm.ply arm_simple.ply -o /dev/stdout --report list.csv --exclude 1 |
  "$PROGRAM" arm.ply /dev/stdin -o again.ply --report again.csv --exclude 1
cmp again.ply out.ply

# So can the list. The summary goes to standard error instead.
"$PROGRAM" arm.ply arm_simple.ply -o again.ply --report /dev/stdout --exclude 1 > printed.csv 2> err
cmp printed.csv list.csv
test "$(cat err)" = "$summary"
