# Stack the Colored Panes

Makes overlay puzzles for a lesson on mixing colors. It splits a small mosaic among cards of cyan,
magenta, yellow and clear cells, and adds decoys that almost fit. Pupils choose, turn and flip the
cards until the stack mixes into the picture.

## Running it

Build it with `stet build -o tmp/panes`, and name a folder for the sheets:

    tmp/panes tmp/surprise
    tmp/panes tmp/duck --picture duck --layers 3 --decoys 3 --seed 7

| File | Print it on | It has |
|-|-|-|
| cards-1.svg, … | transparency film | six cards a sheet, to cut out along their outer edges |
| target.svg | white paper | the rules, the target, a frame to stack in, and the mixing table |
| key.svg | paper | the picture building up a card at a time, and where each decoy goes wrong |

Print them all at the same scale. At 100% they fit A4 and Letter, and a card is 78 mm square.

`--layers` is how many cards the answer has (3 to 6, by default 4), and `--decoys` how many are added
(0 to 20, by default 2). `--picture` is boat, duck, fish, heart, house, mushroom, rainbow or tulip.
The same options and `--seed` make the same puzzle, and each sheet shows its seed.

For a picture of your own, write a square of 2 to 32 rows in the letters `c`yan, `m`agenta, `y`ellow,
`r`ed, `g`reen, `b`lue and blac`k`, with `.` for white:

    printf '%s\n' ccrcc crrrc rrrrr cybyc ggggg > tmp/hut.txt
    tmp/panes tmp/hut --mosaic tmp/hut.txt --layers 3

It exits with 1 if it can't make that puzzle from the picture, 2 for a wrong option or mosaic, and 3
if it can't save the sheets. If it saves them but can't print its summary, it exits with 101, or 141
for a closed pipe.

The sheets replace those of an earlier puzzle. If a file of your own in the folder has a sheet's name,
nothing is saved.

## How sure it is

**Checked on every run,** before anything is saved:
- The answer matches the target in every cell under the mixing table.
- No other selection of cards does, of any size, however they're turned and flipped. So each card of
  the answer is needed.

**Proved,** of the puzzle that's handed to the drawing code:
- That check is right. Its search finds every stack that matches and no others, though it skips poses
  that show a wrong ink, and no puzzle can be built without passing it.
- The check covers what hands can do. Take any of the cards, give each any series of quarter turns and
  flips, and pile them edge to edge in any order: if the pile shows the target, it has just the answer's
  cards. In the answer's poses, those cards show it in every order (src/pile.stet).
- In the mixing table a film adds its own ink and removes none, so stacking order never changes a color.
- The puzzle has the picture, and the numbers of answer cards and decoys, that were asked for. Reading
  the options and the mosaic is only tested.
- Every decoy has a pose in which, in place of one of the answer's cards, it gets just one or two cells
  wrong (src/kit.stet).
- A picture is refused for too little ink just when it has fewer inks than layers, and never for too
  few decoys if none were asked for. A run that exits with 1 or 2 changes no file.
- No file is removed until its name has passed the check for files of your own, and nothing is saved
  before that check. Telling a sheet from another file is only tested.

The proofs don't say that a puzzle is found. One that failed its check would stop the program with
nothing saved.

**Only tested:**
- Puzzles are found, and pass the check: for the gallery, for random mosaics of 5 to 32 cells a side,
  and for black ones of 8 to 11 with a single speck of color.
- The sheets show the puzzle that was checked. For every size from 2 to 32, tests work out where the
  SVG's marks land, and follow the key with the printed cards. They also solve three printed puzzles by
  trying every stack.
- Cut cards line up: the cells are centered within the cut edge, and the cards, the target and the
  frame are of one size. Any number of cards stay on their sheets without touching. Of a line of text,
  only its anchor is tested, and not its width.
- Each swatch of the printed mixing table has the right color, place and name.
- The answer's cards are equally full, give or take one cell, and never put an ink on itself. A decoy
  has as much ink as the card that it imitates, and no two decoys look alike.
- The answer's cards take turns at being imitated, while they have decoys left. On pictures of up to 4
  cells a side, each choice is compared with a list of every possible decoy.
- A file that isn't a sheet is never lost, and a run that one blocks changes nothing.
- A failed save, a kill, a power cut, or two runs at once, never leaves the sheets of two puzzles in
  one folder. A save that's cut short may leave some sheets missing.

It hasn't been tried on real film, where the shades will depend on the printer.
