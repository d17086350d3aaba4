#!/bin/sh
# Checks every rank of a million candidates, in all forty combinations, against the reference in
# test/million.py. It takes several minutes. Set PROGRAM to the full path of the built program.
set -eu

project=$(cd "$(dirname "$0")/.." && pwd)
folder=$(mktemp -d)
trap 'rm -rf "$folder"' EXIT
cd "$folder"
"$project/test/million.py" --all
