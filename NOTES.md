# Notes

## Open questions about the spec
- **Does one ink on top of itself get darker?** The table says no: cyan on cyan is cyan. Real film
  does darken a little, so the answer never puts an ink on top of itself, and works either way.
- **Does the answer with a decoy added count as another selection?** We say yes: selections of every
  size count. So each decoy shows a wrong ink however it lies.
- **May the right cards match in more than one way?** We say yes, since the spec only asks for one
  selection, and a symmetric picture can always be built in mirror image. The key shows one way.
- **How small is "small", and how many are "a few"?** A picture has 2 to 32 cells a side, since
  hand-cut cards can't line up cells under 2 mm. The answer has 3 to 6 cards: black needs three, and
  each one more can make the check nine times longer. Up to 20 decoys use the rest of the alphabet.
- **May counting each ink find the answer's cards?** We say yes. In about half of the default puzzles,
  only they add up to the target's cyan, magenta and yellow, though their poses are still to be found.
  A decoy could always move an ink and never change it, but would then always get two cells wrong.
- **Should a cut card say which puzzle it's from?** It has only its letter, so two sets can get mixed
  up. And a sheet calls every mosaic "own mosaic", so two with one seed and options have one stamp. A
  short code on each card and sheet would tell them apart.
- **Should a failed save keep the earlier puzzle?** It doesn't: the old sheets go first, so a full disk
  can leave neither puzzle whole. Keeping them would take room for both, and temporary files.

## Rules that must always hold
1. The answer's cards, laid as the key says, make the target in every cell under the printed table.
2. Every card of the answer is needed.
3. No other selection of cards makes the target, however they're turned and flipped.
4. The order of a stack never matters, and never counts as another solution.
5. A decoy almost fits: laid as the key says, in place of one of the answer's cards, it gets only one
   or two cells wrong.
6. The sheets that I print show the puzzle that was checked, and never a mix of two puzzles.
7. A file of my own is never removed or replaced, even if it has a sheet's name.

## Other rules
- The answer's cards have the same number of inked cells, give or take one, and a decoy has as many
  as the card that it imitates, so counting a card's inked cells doesn't give a decoy away.
- A decoy's wrong ink goes beside a cell that needs that ink, while the card that it imitates has
  such a decoy left.
- No two decoys look alike in any pose, and the answer's cards take turns at being imitated. A card
  that has no decoy left is passed over, so a tiny or dark picture's counts can be uneven.
- The key gives each of the answer's cards a different pose, and flips some of them but not all.
- A picture with fewer inks in all its cells than there are layers is refused.
- The search for decoys gives up after 200 splits of the picture, so for a tiny picture another seed
  may succeed. A very dark picture's decoys may all imitate one card, and an all-black one has none.
- Saving first removes cards-1.svg to cards-5.svg, target.svg and key.svg from the folder, and leaves
  other files alone. If one of those names holds anything but a sheet, the run is refused. A sheet is
  known by its opening tag. A run that's refused changes nothing.
- A mosaic's letters may be in either case, and its spaces and blank lines are ignored.
