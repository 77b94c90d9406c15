# Notes

## Open questions about the spec
There are none.

## Rules that must always hold
1. A puzzle, or a set of a class, has just one answer, which is the one that its key and any answers.svg
   give. Laid as the key says, the answer's printed cards make the target in every cell under the
   printed table. Each of them is needed, and no other selection of that puzzle's or set's cards makes
   the target, however they're turned and flipped.
2. The order of a stack never matters, and never counts as another solution.
3. A decoy almost fits: laid as the key says, in place of one of the answer's cards, it gets only one
   or two cells wrong.
4. The sheets show the puzzle that was checked, and a folder never holds the sheets of two different
   runs. Spares count as sheets of the run whose cards they replace.
5. A file of the user's own is never removed or replaced, even if it has a sheet's name. An edited file
   that still opens like a sheet counts as a sheet, and not as their own.
6. No two sets share a card, in any pose, and no answer's letters come round again while another
   selection has been used less.
7. A spare is exactly the card that it replaces, with the same cells, label and size, printed the same
   way up. The picture that's named for it is the one that its card was made from.
8. The same seed and options make the same sheets in every version, byte for byte, spares included.
   Otherwise a spare wouldn't fit the cards that are already cut out.

## Other rules

### Puzzles
- An ink on top of itself is no darker in the table. Real film does darken a little, so the answer
  never puts an ink on itself.
- Selections of every size count, so each decoy shows a wrong ink however it lies. That ink goes beside
  a cell that needs it, while the card that the decoy imitates has such a decoy left.
- The answer's cards may match in more than one way, as for a symmetric picture. The key shows one, in
  which each card has a different pose, and some but not all are flipped.
- The answer's cards have the same number of inked cells, give or take one, and a decoy has as many as
  the card that it imitates. So counting inked cells doesn't give a decoy away, though counting each
  ink may find the answer's cards.
- No two decoys look alike in any pose, and the answer's cards take turns at being imitated. A card
  that has no decoy left is passed over, so a tiny or dark picture's counts can be uneven. An all-black
  picture has no decoys.
- The search for decoys, and for a set that shares no card with an earlier one, gives up after 200
  splits of the picture. Cards with different numbers of cells never count as alike.
- A picture with fewer inks in all its cells than there are layers is refused. Red, green and blue count
  twice, and black three times. For a single puzzle with no decoys, no other picture is refused.

### Classes
- Set 1 is the puzzle that a run without `--sets` makes from the same picture, options and seed.
- With no picture named, the sets go through the gallery in order, from the one that the seed chooses.
- The cards fill the film by set and then by letter, with no gaps between sets.
- If a set can't be made, or made different enough, the run names the first such set and exits with 1.

### Options and messages
- A mosaic's letters may be in either case, and its spaces and blank lines are ignored.
- `--picture` and `--mosaic` can't be mixed. A class takes at most one for each set, and without
  `--sets` the last one counts.
- A sheet calls every mosaic "own mosaic". The summary of a class or of spares, and a class's message
  about a mistake in a mosaic, give the path.
- A label is typed as it's printed, apart from its case: `03B` and `B` name no card of a class, and
  `1B` none of a single puzzle. A wrong or repeated label, a seventh spare, or spares with no `--seed`
  exit with 2, even if the puzzle can't be made.
- A search that gives up suggests another seed, and fewer decoys unless none were asked for. The refusal
  for too little ink suggests nothing.
- A puzzle or a set with two or more decoys that all imitate one card is saved with a warning of its
  own, since that gives away the rest of the answer.
- Warnings go to standard error once a puzzle or class is saved, and don't change the exit code. There
  are none with `--spare`.
- Warnings come before the summary. If that can't be printed, the run exits with 101, or with 141 for a
  closed pipe.

### The folder
- A sheet's name is one of cards-1.svg to cards-70.svg, target.svg, key.svg, target-1.svg to
  target-16.svg, key-1.svg to key-16.svg, answers.svg and spares.svg.
- Saving a puzzle or a class first removes every sheet that has such a name, even one that was renamed
  to it. So a failed save can leave neither run's sheets whole.
- Anything but a sheet, even a link or a folder, refuses any run if it's named cards-1.svg to
  cards-5.svg, target.svg or key.svg, or if the run needs its name. Spares need only spares.svg.
  Otherwise it's left alone, with a warning if it has a sheet's name. A run that's refused changes
  nothing.
- A file that can't be read refuses any run if it has a sheet's name, since it may be a sheet.
- Spares join a folder only if each sheet there is, byte for byte, one that the command makes without
  `--spare`, so even `--sets` has to match. Some may be missing. Earlier spares are replaced whichever
  puzzle they were for.
