# Notes

## Open questions about the spec
- **Should the summary of a class's spares list every set's picture?** It names only each spare's own,
  as asked. But a set's cards can depend on the sets before it, so in a new folder a spare can be wrong
  and still have the right picture and heading. `--sets 8 --seed 119 --spare 2B` says "2B (boat)" with
  and without `--picture duck --picture boat`, and the two cards differ. README.md warns of this.

## Rules that must always hold
1. The answer's cards, laid as the key says, make the target in every cell under the printed table.
2. Every card of the answer is needed.
3. No other selection of cards makes the target, however they're turned and flipped.
4. The order of a stack never matters, and never counts as another solution.
5. A decoy almost fits: laid as the key says, in place of one of the answer's cards, it gets only one
   or two cells wrong.
6. The sheets that I print show the puzzle that was checked, and never a mix of two puzzles.
7. A file of my own is never removed or replaced, even if it has a sheet's name. An edited file that
   still opens like a sheet counts as a sheet, and not as my own.
8. No two sets share a card, in any pose, and no answer's letters come round again while another
   choice has been used less.
9. The printed cards with a set's number make that set's target by just one selection, the one that
   its key and answers.svg give. Rules 1 to 5 hold for each set.
10. A folder never holds the sheets of two different runs. Spares count as sheets of the run whose
    cards they replace.
11. A spare is exactly the card that it replaces, with the same cells, label and size, printed the
    same way up.
12. The same seed and options make the same sheets as in earlier versions, byte for byte, spares
    included. Without `--spare`, they print the same summary too.
13. The picture named for a spare is the one that its card was made from.

## Other rules
- An ink on top of itself is no darker in the table. Real film does darken a little, so the answer
  never puts an ink on itself.
- Selections of every size count, so each decoy shows a wrong ink however it lies.
- The answer's cards may match in more than one way, as for a symmetric picture. The key shows one.
- Counting each ink may find the answer's cards, though not their poses.
- Only a class's cards have a number. A single puzzle's have just a letter.
- The answer's cards have the same number of inked cells, give or take one, and a decoy has as many
  as the card that it imitates, so counting a card's inked cells doesn't give a decoy away.
- A decoy's wrong ink goes beside a cell that needs that ink, while the card that it imitates has
  such a decoy left.
- No two decoys look alike in any pose, and the answer's cards take turns at being imitated. A card
  that has no decoy left is passed over, so a tiny or dark picture's counts can be uneven.
- The key gives each of the answer's cards a different pose, and flips some of them but not all.
- A picture with fewer inks in all its cells than there are layers is refused. That's the only
  refusal of a picture that doesn't suggest another seed, since none would help.
- The search for decoys gives up after 200 splits of the picture, so for a tiny picture another seed
  may succeed. A very dark picture's decoys may all imitate one card, and an all-black one has none.
- The search for a set that shares no card with an earlier one gives up after the same 200 splits.
  Cards with different numbers of cells never count as alike, since their printed grids differ.
- Set 1 is the puzzle that a run without `--sets` makes from the same picture, options and seed.
- Without `--sets`, a repeated `--picture` or `--mosaic` means its last value.
- A sheet calls every mosaic "own mosaic". The summary of a class or of spares, and a class's message
  about a mistake in a mosaic, give the path.
- Saving a puzzle or a class first removes every sheet named cards-1.svg to cards-70.svg, target.svg,
  key.svg, target-1.svg to target-16.svg, key-1.svg to key-16.svg, answers.svg or spares.svg. A sheet
  is known by its opening tag, so one that you renamed to such a name goes too. A failed save doesn't
  keep the earlier sheets, so it can leave neither run's whole.
- Anything but a sheet, even a link or a folder, refuses any run if it's named cards-1.svg to
  cards-5.svg, target.svg or key.svg, or if the run needs its name. Spares need only spares.svg.
  Otherwise it's left alone. A run that's refused changes nothing.
- Warnings come before the summary, and even if it can't be printed.
- A file that can't be read refuses any run if a sheet could have its name, since it may be one.
- Spares join a folder only if each sheet there is, byte for byte, one that the command makes without
  `--spare`. Some may be missing. Earlier spares are replaced whichever puzzle they were for.
- A label is typed as it's printed, apart from its case: `03B` and `B` name no card of a class, and
  `1B` none of a single puzzle. A wrong label exits with 2 even if the puzzle can't be made.
- A mosaic's letters may be in either case, and its spaces and blank lines are ignored.
