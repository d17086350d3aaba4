#!/bin/sh
# Tests the built program, $PROGRAM, on real files and pipes. It runs in an empty folder.
set -eu

# This is more than one batch of rows, and the last block isn't full.
"$PROGRAM" generate --candidates 40000 --out scores.csv
"$PROGRAM" generate --candidates 40000 | cmp - scores.csv
test "$(cut -d, -f1 scores.csv | sort -u | wc -l)" -eq 40001

# A named pipe gets the same rows, and a link is followed and stays a link.
mkfifo pipe
cat pipe > piped.csv &
"$PROGRAM" generate --candidates 40000 --out pipe
wait
cmp piped.csv scores.csv

echo earlier > target.csv
ln -s target.csv link.csv
"$PROGRAM" generate --candidates 40000 --out link.csv
test -L link.csv
cmp target.csv scores.csv
