#!/bin/sh
# Runs the built program, $PROGRAM, on the largest puzzles. It starts in an empty folder.
set -eu

# Prints a mosaic of 32 by 32 cells, given an awk expression for the letter at row r and column c.
mosaic() {
  awk "BEGIN { for (r = 0; r < 32; r++) { for (c = 0; c < 32; c++) printf \"%s\", ($1); print \"\" } }"
}

largest() {
  "$PROGRAM" "$1" --mosaic "$1.txt" --layers 6 --decoys 20 --seed 1
  test "$(cat "$1"/cards-*.svg | grep -c '>Card [A-Z]<')" = 26
}

mosaic 'substr(".cmyrgbk", (r * r + 3 * c) % 8 + 1, 1)' > busy.txt
largest busy

# The most stacks to check: each of the answer's cards fits in every pose.
mosaic '(r == 15 || r == 16) && (c == 15 || c == 16) ? "k" : "."' > dot.txt
largest dot

# A long search for decoys: nearly every card hides in this picture, so most splits have none.
mosaic 'r == 0 && c == 1 ? "." : "k"' > night.txt
largest night

# The largest class from the gallery has ten seconds.
timeout 10 "$PROGRAM" class --sets 16 --layers 6 --decoys 20 --seed 1
test "$(cat class/cards-*.svg | grep -c '>Card [0-9]*[A-Z]<')" = 416

"$PROGRAM" class --sets 16 --mosaic busy.txt --layers 6 --decoys 20 --seed 1
test "$(ls class | wc -l)" -eq 103

# The most spares, which have to be checked against every sheet of that class.
cksum class/* > before.txt
"$PROGRAM" class --sets 16 --mosaic busy.txt --layers 6 --decoys 20 --seed 1 \
  --spare 16z --spare 1A --spare 10M --spare 1Z --spare 16A --spare 9B
test "$(grep -o '>Card [0-9]*[A-Z]<' class/spares.svg | tr -d '>Card <\n')" = 16Z1A10M1Z16A9B
cksum class/* | grep -v spares.svg | cmp - before.txt

# A pipe or a link is never a sheet, so it stays if its name isn't needed, and blocks a run if it is.
rm class/key-3.svg class/key-4.svg
mkfifo class/key-3.svg
ln -s ../busy/key.svg class/key-4.svg
"$PROGRAM" class --seed 1 2> warnings.txt
printf "panes: left %s, which isn't one of this run's sheets\n" key-3.svg key-4.svg | cmp - warnings.txt
status=0
"$PROGRAM" class --sets 3 --seed 1 || status=$?
test "$status" = 3
test "$(LC_ALL=C ls class | tr '\n' ' ')" = "cards-1.svg key-3.svg key-4.svg key.svg target.svg "

# The warnings still come if the summary goes to a pipe that nobody is reading.
mkfifo unread
exec 3<> unread 4> unread 3<&-
status=0
"$PROGRAM" class --seed 1 >&4 2> again.txt || status=$?
test "$status" = 141
cmp warnings.txt again.txt
