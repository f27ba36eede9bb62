#!/bin/sh
# A large file is read from the disk in blocks, and a pipe is read whole. The mesh is saved in
# pieces to a file, and whole to a device. $PROGRAM must write the same bytes either way.
set -eu

python3 "$(dirname "$0")/../slow/character.py" . --scale 0.03

for ending in ply txt.ply; do
  original=original.$ending
  simple=simple.$ending
  test "$(wc -c < "$simple")" -gt 524288

  "$PROGRAM" "$original" "$simple" --exclude 7 -o out.ply --report list.csv

  cat "$original" | "$PROGRAM" /dev/stdin "$simple" --exclude 7 -o /dev/stdout --report piped.csv |
    cmp - out.ply
  cmp piped.csv list.csv

  cat "$simple" | "$PROGRAM" "$original" /dev/stdin --exclude 7 -o piped.ply --report piped.csv
  cmp piped.ply out.ply
  cmp piped.csv list.csv
done
