# Reviews

## 2027-01-08, of d79ac1f (after `--spare`)

**No bug found.**

What I tried, on the built program:
- About 3,300 random puzzles and classes: the gallery, and mosaics of 2 to 32 cells a side that were
  busy, symmetric, dark or nearly blank, with negative and extreme seeds. A separate checker read the
  SVG back, followed each key, tried each decoy in every pose, compared the sets' cards and
  answers.svg, and compared random spares with the film, in the run's folder and in a new one. All
  agreed. Every refusal was an exit 1, for a tiny, all-black or nearly blank mosaic.
- Odd labels, repeated options, and spares with another seed, `--sets` or `--decoys`. Mosaics with
  CR LF, in UTF-16, from a pipe, through a link and inside the output folder.
- A spares.svg that was a link, a hard link, a pipe, a folder, empty or my own. A linked folder, a save
  that failed midway, and 300 rounds of three runs at once, half of them killed. No file of my own was
  lost, and no folder mixed two runs.
- The largest classes, from ten 31- and 32-cell mosaics chosen to be slow. The worst took 10 seconds.
- The most crowded sheets in Chromium, with the longest seed. Nothing overlapped or ran off the page.

### For the owner to decide
Both follow from what README.md or NOTES.md says, so neither is counted as a bug.

1. **In a new folder, a class's spare can be the wrong card, and nothing on the sheet shows it.**

       panes class --sets 8 --seed 7 --picture duck --picture fish
       panes new --sets 8 --seed 7 --spare 2B

   The second command forgets the pictures. It exits with 0, and its "Card 2B" is a piece of the boat,
   where table 2 has the fish. The label and the stamp, "seed 7, 4 of 6 cards each", are the same as on
   the real film, and the summary names no picture, so comparing them doesn't help. The film is wasted,
   and if 2B is in the answer, that table can't solve its puzzle. In the folder `class`, the same
   mistake is refused. Should spares say which picture each card is from?

2. **A sheet that you've edited by hand is replaced without warning.** After `panes out --seed 7`, add
   a `<text>` line of your own below the title in out/key.svg, and run the command again. It exits with
   0 and the line is gone, since any file that opens like a sheet counts as one. Before that, adding
   `--spare B` is refused with "key.svg is from another puzzle or class. Give the seed and options that
   made it", though those were given. Is an edited sheet a file of your own, under rule 7?
