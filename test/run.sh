#!/bin/sh
# Runs the built program, $PROGRAM, on the largest puzzles. It starts in an empty folder.
set -eu

# Prints a mosaic of 32 by 32 cells, given an awk expression for the letter at row r and column c.
mosaic() {
  awk "BEGIN { for (r = 0; r < 32; r++) { for (c = 0; c < 32; c++) printf \"%s\", ($1); print \"\" } }"
}

largest() {
  "$PROGRAM" "$1" --mosaic "$1.txt" --layers 6 --decoys 20 --seed 1
  test "$(cat "$1"/cards-*.svg | grep -c '>Card [A-Z]<')" = 26
}

mosaic 'substr(".cmyrgbk", (r * r + 3 * c) % 8 + 1, 1)' > busy.txt
largest busy

# The most stacks to check: each of the answer's cards fits in every pose.
mosaic '(r == 15 || r == 16) && (c == 15 || c == 16) ? "k" : "."' > dot.txt
largest dot

# A long search for decoys: nearly every card hides in this picture, so most splits have none.
mosaic 'r == 0 && c == 1 ? "." : "k"' > night.txt
largest night
