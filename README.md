# Stack the Colored Panes

Makes overlay puzzles for a lesson on mixing colors. It splits a small mosaic among cards of cyan,
magenta, yellow and clear cells, and adds decoys that almost fit. Pupils choose, turn and flip the
cards until the stack mixes into the picture.

## Running it

Build it with `stet build -o tmp/panes`, and name a folder for the sheets:

    tmp/panes tmp/surprise
    tmp/panes tmp/duck --picture duck --layers 3 --decoys 3 --seed 7

| File | Print it on | It has |
|-|-|-|
| cards-1.svg, … | transparency film | six cards a sheet, to cut out along their outer edges |
| target.svg | white paper | the rules, the target, a frame to stack in, and the mixing table |
| key.svg | paper | the picture building up a card at a time, and where each decoy goes wrong |

Print them all at the same scale. At 100% they fit A4 and Letter, and a card is 78 mm square.

`--layers` is how many cards the answer has (3 to 6, by default 4), and `--decoys` how many are added
(0 to 20, by default 2). `--picture` is boat, duck, fish, heart, house, mushroom, rainbow or tulip.
The same options and `--seed` make the same puzzle, and each sheet shows its seed.

For a picture of your own, write a square of 2 to 32 rows in the letters `c`yan, `m`agenta, `y`ellow,
`r`ed, `g`reen, `b`lue and blac`k`, with `.` for white:

    printf '%s\n' ccrcc crrrc rrrrr cybyc ggggg > tmp/hut.txt
    tmp/panes tmp/hut --mosaic tmp/hut.txt --layers 3

It exits with 1 if it can't make that puzzle from the picture, 2 for a wrong option or mosaic, and 3
if it can't save the sheets. If it saves them but can't print its summary, it exits with 101, or 141
for a closed pipe.

The sheets replace all those of an earlier puzzle or class, and its spares. An edited file that still
opens like a sheet, with the same `<svg …>` tag at its very start, counts as a sheet and is replaced or
removed too. So **keep edited copies under other names,** such as my-key.svg.

Nothing is saved if a file of your own in the folder has a name that the run needs, or is named
cards-1.svg to cards-5.svg, target.svg or key.svg. Under any other name that a sheet can have, your
file, folder or link stays, and a warning tells you, so that you don't print it with the rest:

    panes: left cards-7.svg, which isn't one of this run's sheets

With a tiny or very dark picture, two or more decoys may all imitate one card, which gives away the rest
of the answer. The puzzle is saved anyway, with a warning that another `--seed` may help. In a class,
each such set has a line of its own.

Warnings go to standard error after a puzzle or class is saved, and the exit code is still 0. There are
none with `--spare`.

## A whole class

`--sets` makes a puzzle for each of 2 to 16 tables, all with the same `--layers` and `--decoys`:

    tmp/panes tmp/class --sets 8 --seed 7
    tmp/panes tmp/class --sets 8 --picture duck --picture fish

| File | It has |
|-|-|
| cards-1.svg, … | all the cards, by set and then by letter, six a sheet, with labels such as "Card 12B" |
| target-1.svg, …, key-1.svg, … | each set's target and key |
| answers.svg | one page with each set's number, picture and answer |

Repeat `--picture` or `--mosaic`, at most once for each set, and the sets take them in turn. With
neither, they go through the gallery in order, from the picture that the seed chooses.

No two sets share a card, and no choice of letters is the answer again until all have been used. For a
late table, run it again with the same seed and options and more sets: the earlier sets stay as they
were. The last sheet of film that you printed may now have new cards in its empty places.

If a set can't be made, or made different enough, the run names it, exits with 1 and changes nothing.
That can happen with a tiny, dark or nearly blank mosaic. Another `--seed` or fewer `--decoys` may still
make the class.

## Spares for lost cards

Run the command that made the puzzle or class again, with its `--seed`, and with `--spare` for each of
up to six cards. A label is what follows "Card" on the film, in either case:

    tmp/panes tmp/class --sets 8 --seed 7 --spare 3B --spare 1A --spare 8F
    tmp/panes tmp/duck --picture duck --layers 3 --decoys 3 --seed 7 --spare b

It saves one sheet of film, spares.svg, with those cards in that order. Print it at the same scale as
the first cards. It replaces any earlier spares, and the other sheets stay as they are.

A missing `--seed`, a label that no card has, the same card twice or a seventh spare exits with 2. If
the folder has a sheet that this command doesn't make, it exits with 3. That sheet is from another
puzzle or class, even if only `--sets` differs, or has been edited. Neither refusal changes anything. A
new or empty folder works too, but has nothing to show up a mistyped seed or option.

**Before you print, check the picture** that the summary gives for each spare against that table's
target. A mosaic is given by its path, as you typed it:

    Made 3 spare cards: 3B (duck), 1A (tulip), 8F (rainbow)

A wrong seed or option can also make another card of the right picture, so check as well that the
sheet's top right corner reads the same as on the first sheets. Neither shows a mosaic that you've
changed since, or a wrong picture for an earlier set, which can change a later set's cards. The folder
that has the first sheets shows up both, so use it if you can.

## How sure it is

**Checked on every run,** for each set, before anything is saved:
- The answer matches the target in every cell under the mixing table.
- No other selection of cards does, of any size, however they're turned and flipped. So each card of
  the answer is needed.

**Proved,** of each puzzle before it's drawn:
- That check is right: it finds every stack that matches and no others, and every puzzle has passed it.
- The check covers what hands can do. Turn and flip any of the cards as often as you like, and pile them
  edge to edge in any order: if the pile shows the target, it has just the answer's cards. Turned and
  flipped as in the answer, those cards show it in every order (src/pile.stet).
- In the mixing table a film adds its own ink and removes none, so stacking order never changes a color.
- The puzzle has the picture, and the numbers of answer cards and decoys, that were asked for.
- Every decoy can be laid in place of one of the answer's cards so that just one or two cells are wrong
  (src/kit.stet).
- In a class, no two sets share a card, however it's turned or flipped, and no choice of letters is the
  answer again until all have been used (src/class.stet).

**Proved,** of refusals and your files:
- A picture is refused for too little ink just when it has fewer inked cells than there are layers,
  counting red, green and blue twice and black three times. For a single puzzle with no decoys, no other
  picture is refused.
- A run that exits with 1 or 2 changes no file.
- No file is removed or saved until its name has passed the check for files of your own.
- A run with `--spare` removes no file and saves only spares.svg, and only after the folder has passed
  the check for another run's sheets.
- A warning comes only after a puzzle or class has been saved, so never with `--spare` or a refusal.

**Proved,** of three steps in making spares:
- When a card is drawn, it's given the name of the picture that its own puzzle or set was made from.
- A label, in either case, is refused just when it's repeated or isn't on the program's list of labels.
- Looking up the labels gives a card with each one, in the order given.

**The proofs leave out** these jobs, which are only tested:
- Reading the options and the mosaic, choosing each set's picture, and drawing the sheets.
- The two checks of the folder. It's proved that they're run, but not that they spot your own files or
  another run's sheets.
- The rest of making spares: listing the labels, and taking them from the command to the saved sheet
  and the summary. So it's only tested that a spare is exactly the card that it replaces, and that the
  summary gives its picture.
- Working out which warnings to give, and what a refusal advises.
- Finding a puzzle at all. One that failed its check would stop the program with nothing saved.

**Only tested:**
- Puzzles are found, and pass the check: for the gallery, for random mosaics of 5 to 32 cells a side,
  and for black ones of 8 to 11 with a single speck of color.
- Each picture of the gallery makes any class, and the largest class takes under ten seconds. More sets
  leave the earlier ones as they were, and a refusal names the first set that failed.
- A search that gives up suggests another seed, and fewer decoys unless you asked for none.
- The sheets show the puzzle that was checked. For every size from 2 to 32, tests work out where the
  SVG's marks land, and follow the key with the printed cards. They also solve three printed puzzles by
  trying every stack.
- The printed cards with a set's number make its target as its key says, and answers.svg gives those
  cards. That's followed for five classes, and one of them is also solved by trying every stack.
- Cut cards line up: the cells are centered within the cut edge, and the cards, the target and the
  frame are of one size. Any number of cards stay on their sheets without touching. Of a line of text,
  only its anchor is tested, and not its width.
- Each swatch of the printed mixing table has the right color, place and name.
- The answer's cards are equally full, give or take one cell, and never put an ink on itself. A decoy
  has as much ink as the card that it imitates, and no two decoys look alike.
- The answer's cards take turns at being imitated, while they have decoys left. On pictures of up to 4
  cells a side, each choice is compared with a list of every possible decoy.
- A puzzle or a set has a warning just when its printed key shows two or more decoys, all for one card.
  That's tried on random dark mosaics of 4 to 6 cells a side.
- A spare has just the marks of the card that it replaces, in the same places, for random cards of
  random puzzles and classes from the gallery. A full sheet of spares differs from the sheet of film
  with those cards only in its heading.
- With the rest of its set, a spare makes the picture that the summary names for it, for random puzzles
  and classes from the gallery and from mosaics.
- Three puzzles, a class and two sheets of spares are the same, byte for byte, as in earlier versions.
- A file that isn't a sheet is never lost, and a run that one blocks changes nothing.
- A sheet that's edited anywhere below its opening tag refuses spares, which a new folder then gets.
- After a save, whatever else has a sheet's name gets a warning, and nothing else does.
- A run removes all of an earlier run's sheets. A failed save, a kill, a power cut, or two runs at once,
  never leaves the sheets of two runs in one folder. A save that's cut short may leave some sheets
  missing. Saving spares leaves the earlier spares or the new ones, whole.

It hasn't been tried on real film, where the shades will depend on the printer.
