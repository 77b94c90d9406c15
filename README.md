# Stack the Colored Panes

This program makes overlay puzzles for a lesson on mixing colors. It splits a small mosaic among cards
of cyan, magenta, yellow and clear cells, which you print on transparency film, and it adds decoys that
almost fit. Pupils choose, turn and flip the cards until their stack mixes into the picture.

## Your first puzzle

Build the program, and give it a folder for the sheets:

    stet build -o tmp/panes
    tmp/panes tmp/duck --picture duck --seed 7

It saves three SVG files in tmp/duck. Open each one in a web browser, and print them all at the same
scale. At 100% they fit A4 and Letter, and a card is 78 mm square.

1. Print cards-1.svg on transparency film, and cut out the cards along their outer edges. A sheet holds
   six cards, so a larger puzzle also has cards-2.svg, and so on.
2. Print target.svg on white paper, for the pupils. It has the rules, the picture to make, a frame to
   stack the cards in, and the mixing table.
3. Print key.svg for yourself. It shows the picture building up a card at a time, and where each decoy
   goes wrong.

## Other puzzles

- `--picture` is boat, duck, fish, heart, house, mushroom, rainbow or tulip. Without it, the seed chooses.
- `--layers` says how many cards the answer has, from 3 to 6. The default is 4.
- `--decoys` says how many cards are added, from 0 to 20. The default is 2.
- `--seed` makes the same puzzle again from the same options. Without it, the program picks a seed,
  and every sheet shows which one.

For a picture of your own, write a square of 2 to 32 rows in the letters `c`yan, `m`agenta, `y`ellow,
`r`ed, `g`reen, `b`lue and blac`k`, with `.` for white:

    printf '%s\n' ccrcc crrrc rrrrr cybyc ggggg > tmp/hut.txt
    tmp/panes tmp/hut --mosaic tmp/hut.txt --layers 3

A tiny, dark or nearly blank picture may be refused, or get a warning that its puzzle is too easy.
Another `--seed` or fewer `--decoys` may help.

## A whole class

`--sets` makes a different puzzle for each of 2 to 16 tables, all with the same `--layers` and `--decoys`:

    tmp/panes tmp/class --sets 8 --seed 7
    tmp/panes tmp/pond --sets 8 --picture duck --picture fish

The sets take your pictures or mosaics in turn, or go through the gallery if you name none. Each card's
label has its set's number, as in "Card 3B". Each set has its own target and key, such as target-3.svg
and key-3.svg, and answers.svg gives every set's answer on one page.

For a late table, run the command again with the same seed and options and more sets. The earlier sets
stay as they were, but the last sheet of film that you printed may now have new cards in its empty places.

## Spares for lost cards

Run the command that made the puzzle or class again, with its `--seed`, and add `--spare` for each of up
to six cards:

    tmp/panes tmp/duck --picture duck --seed 7 --spare B
    tmp/panes tmp/class --sets 8 --seed 7 --spare 3B --spare 1A --spare 8F

This saves spares.svg, with those cards in that order, and leaves the other sheets alone. Print it on
film, at the same scale as the first cards. Use the original folder if you can, because there a wrong
seed or option is refused. A new folder works too, but has nothing to show up such a mistake.

**Before you print, check each spare's picture** in the summary against that table's target:

    Made 3 spare cards: 3B (duck), 1A (tulip), 8F (rainbow)

Check as well that the sheet's top right corner reads the same as on the first sheets. Neither check
shows a mosaic that you've changed since, or a wrong picture for an earlier set, which can change a
later set's cards. Only the original folder catches those.

## Your files

A new puzzle or class replaces all the sheets in its folder, including any spares. A sheet that you've
edited is replaced or removed too, as long as it still starts with the same `<svg …>` tag, and until then
it blocks spares. So **keep edited copies under other names,** such as my-key.svg.

The program never replaces any other file. If one has a sheet's name, it either refuses to save, or
warns you so that you don't print that file with the rest. NOTES.md has the details.

It exits with 1 if it can't make the puzzle, with 2 for a wrong option or mosaic, and with 3 if it can't
save the sheets.

## How sure it is

**Every run checks its puzzles, and the checks are proved right.** The answer makes the target in every
cell, and no other selection of cards does, however they're turned, flipped or ordered. So each of the
answer's cards is needed. In a class, no two sets share a card, and no answer's letters come round again
until all the others have been used.

**It's also proved** that a puzzle has as many answer cards and decoys as were asked for, and that each
decoy can stand in for one of the answer's cards with just one or two cells wrong. A run that exits with
1 or 2 changes no file, and a run with `--spare` removes nothing and saves only spares.svg. No file is
removed or replaced until its name has passed the check for files of your own.

**These things are only tested:**
- The options and mosaics are read correctly, a puzzle is found, and the messages and warnings are right.
- The sheets show the puzzle that was checked, and the cut cards line up. The tests read the SVG back and
  follow the key.
- A spare is exactly the card that it replaces, and the summary names its picture.
- The checks of the folder recognize your own files and another run's sheets.
- A failed save, a power cut or two runs at once never leave a mix of two runs' sheets.
- The same seed and options make the same sheets as in earlier versions.

It hasn't been tried on real film, where the shades will depend on the printer. To repeat the proofs and
the tests, run `stet prove --thorough` and then `stet test --thorough --scripts`.
