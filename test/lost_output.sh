#!/bin/sh
# Results that can't be written end the run with 3 and say why, however large they are. It tests the
# built program, $PROGRAM, and runs in an empty folder.
set -eu

examples=$(dirname "$0")/../examples
"$PROGRAM" generate --candidates 200000 --out scores.csv

expect_full_disk() {
  code=0
  "$PROGRAM" "$@" > /dev/full 2> errors || code=$?
  if [ $code -ne 3 ] || ! grep -qx "ranks: couldn't write the results: .*: the disk is full" errors
  then
    echo "$* exited with $code: $(cat errors)" >&2
    exit 1
  fi
}

# The runtime stops a program that has lost 64 MB, and the first two write more than that.
for out in "" --out=/dev/stdout --out=/dev/full; do
  expect_full_disk standings scores.csv "$examples/forty.txt" $out
  expect_full_disk generate --candidates 2000000 $out
  expect_full_disk standings "$examples/scores.csv" "$examples/combinations.txt" $out
  expect_full_disk cutoffs scores.csv "$examples/forty.txt" --places 3 $out
done

# A reader that's slow isn't a failure, and one that leaves ends the run quietly.
"$PROGRAM" standings scores.csv "$examples/forty.txt" --out standings.csv
"$PROGRAM" standings scores.csv "$examples/forty.txt" | (sleep 3; cmp - standings.csv)
{ "$PROGRAM" standings scores.csv "$examples/forty.txt" 2> errors || echo $? > code; } | head -n 1 > first
test "$(cat code)" -eq 141
test ! -s errors
