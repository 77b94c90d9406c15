# Stack the Colored Panes

Makes overlay puzzles for a lesson on mixing colors. It splits a small mosaic among cards of cyan,
magenta, yellow and clear cells, and adds decoys that almost fit. Pupils choose, turn and flip the
cards until the stack mixes into the picture.

## Running it

Build it with `stet build -o tmp/panes`, and name a folder for the sheets:

    tmp/panes tmp/surprise
    tmp/panes tmp/duck --picture duck --layers 3 --decoys 3 --seed 7

| File | Print it on | It has |
|-|-|-|
| cards-1.svg, … | transparency film | six cards a sheet, to cut out along their outer edges |
| target.svg | white paper | the rules, the target, a frame to stack in, and the mixing table |
| key.svg | paper | the picture building up a card at a time, and where each decoy goes wrong |

Print them all at the same scale. At 100% they fit A4 and Letter, and a card is 78 mm square.

`--layers` is how many cards the answer has (3 to 6, by default 4), and `--decoys` how many are added
(0 to 20, by default 2). `--picture` is boat, duck, fish, heart, house, mushroom, rainbow or tulip.
The same options and `--seed` make the same puzzle, and each sheet shows its seed.

For a picture of your own, write a square of 2 to 32 rows in the letters `c`yan, `m`agenta, `y`ellow,
`r`ed, `g`reen, `b`lue and blac`k`, with `.` for white:

    printf '%s\n' ccrcc crrrc rrrrr cybyc ggggg > tmp/hut.txt
    tmp/panes tmp/hut --mosaic tmp/hut.txt --layers 3

It exits with 1 if it can't make that puzzle from the picture, 2 for a wrong option or mosaic, and 3
if it can't save the sheets.

## How sure it is

**Checked on every run,** before anything is saved:
- The answer matches the target in every cell under the mixing table.
- No other selection of cards does, of any size, however they're turned and flipped. So each card of
  the answer is needed.

**Proved:**
- That check is right. Its search finds every stack that matches and no others, though it skips poses
  that show a wrong ink, and no puzzle can be built without passing it.
- The eight poses cover every way to turn and flip a card.
- In the mixing table a film adds its own ink and removes none, so stacking order never changes a color.

**Only tested:**
- Looking up a cell of a turned card, which the proofs and the search share. The search is also
  compared with a separate solver that tries everything.
- The sheets show the puzzle that was checked. Tests read the SVG back, follow the key, and solve it.
- A decoy, in place of the card that it imitates, gets just one or two cells wrong.
- Each gallery picture makes a puzzle for the numbers of cards allowed.
- A failed save, or two runs at once, never leaves the sheets of two puzzles in one folder.

It hasn't been tried on real film, where the shades will depend on the printer.
