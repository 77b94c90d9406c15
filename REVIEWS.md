# Reviews

## 2027-01-08, of d79ac1f (after `--spare`)

**No bug found.**

What I tried, on the built program:
- About 3,300 random puzzles and classes: the gallery, and mosaics of 2 to 32 cells a side that were
  busy, symmetric, dark or nearly blank, with negative and extreme seeds. A separate checker read the
  SVG back, followed each key, tried each decoy in every pose, compared the sets' cards and
  answers.svg, and compared random spares with the film, in the run's folder and in a new one. All
  agreed. Every refusal was an exit 1, for a tiny, all-black or nearly blank mosaic.
- Odd labels, repeated options, and spares with another seed, `--sets` or `--decoys`. Mosaics with
  CR LF, in UTF-16, from a pipe, through a link and inside the output folder.
- A spares.svg that was a link, a hard link, a pipe, a folder, empty or my own. A linked folder, a save
  that failed midway, and 300 rounds of three runs at once, half of them killed. No file of my own was
  lost, and no folder mixed two runs.
- The largest classes, from ten 31- and 32-cell mosaics chosen to be slow. The worst took 10 seconds.
- The most crowded sheets in Chromium, with the longest seed. Nothing overlapped or ran off the page.

### For the owner to decide
Both follow from what README.md or NOTES.md says, so neither is counted as a bug.

1. **In a new folder, a class's spare can be the wrong card, and nothing on the sheet shows it.**

       panes class --sets 8 --seed 7 --picture duck --picture fish
       panes new --sets 8 --seed 7 --spare 2B

   The second command forgets the pictures. It exits with 0, and its "Card 2B" is a piece of the boat,
   where table 2 has the fish. The label and the stamp, "seed 7, 4 of 6 cards each", are the same as on
   the real film, and the summary names no picture, so comparing them doesn't help. The film is wasted,
   and if 2B is in the answer, that table can't solve its puzzle. In the folder `class`, the same
   mistake is refused. Should spares say which picture each card is from?

2. **A sheet that you've edited by hand is replaced without warning.** After `panes out --seed 7`, add
   a `<text>` line of your own below the title in out/key.svg, and run the command again. It exits with
   0 and the line is gone, since any file that opens like a sheet counts as one. Before that, adding
   `--spare B` is refused with "key.svg is from another puzzle or class. Give the seed and options that
   made it", though those were given. Is an edited sheet a file of your own, under rule 7?

## 2027-01-08, of 73e450e (a second look, where the first didn't go)

**No bug found.**

What I tried, on the built program:
- 84 mosaics of the kind that a teacher would draw, such as letters, faces, checkerboards and night
  skies, most in one or two colors. Each was run alone and in classes, 21 ways. Every refusal was an
  exit 1, and the slowest run took 10 seconds.
- 500 random commands, each alone, as a class and with late tables. The puzzles and classes had the same
  sheets and summary as a build from before spares (b97bcc9). Set 1 was the single puzzle, and late
  tables changed no earlier set.
- The smaller rules of NOTES.md, read back from those classes' sheets: ink counts, poses, where a wrong
  ink goes, and the key's decoy pictures and rings. For 121 cards that were passed over for decoys, a
  list of every possible decoy confirmed that none was left.
- About 1,400 runs over an earlier class, each failing one file operation or killed at one write, so
  that every step of a save had its turn. None lost a file of my own, mixed two runs or exited with 0
  wrongly, and running it again always put the folder right.
- Odd spellings of the folder and options, closed and full outputs, a puzzle's folder inside another's,
  sheets cut short, a sheet or a summary given as the mosaic, and mosaics with tabs or bare CRs.
- Printing each kind of sheet to PDF from Chromium. Each took one Letter page, at full size.

A renamed sheet is still removed, and a failed save still loses the earlier sheets. You've settled both.

### For the owner to decide
These follow from what NOTES.md says, so none is counted as a bug.

1. **A class that can be made may be refused, and the message leaves out what would help.**

       printf '%s\n' .ccc. c...c ccccc c...c c...c > a.txt
       panes out --mosaic a.txt --sets 16 --decoys 10 --seed 1

   It exits with 1 at set 15, and says "Ask for fewer sets, or use another picture". Yet `--seed 16`
   makes that class (the only one of seeds 1 to 20 that does), and so does seed 1 with `--decoys 5`. A
   teacher with 16 tables gives up her picture for nothing. Should it search longer, or suggest fewer
   decoys and another seed?

2. **A night sky's decoys may all imitate one card, with no warning.**

       printf '%s\n' kkkkkkkk kkykkkkk kkkkkkyk kkkkkkkk kykkkkkk kkkkkkkk kkkkykkk kkkkkkkk > sky.txt
       panes out --mosaic sky.txt --decoys 6 --seed 1

   All six decoys imitate card C. So seven of the ten cards look nearly alike, and the other three are
   all in the answer, which gives that table a head start. Seeds 2 to 6 each spread the decoys over
   three or four cards. Should the program keep looking for such a split?

3. **A sheet that another program has saved again can stay among a new class's sheets.** This is the
   other side of the last review's second question. After `panes out --sets 8 --seed 1`, put the line
   `<?xml version="1.0" encoding="UTF-8"?>` at the top of out/cards-7.svg, as drawing programs do. Then
   `panes out --sets 4 --seed 2` exits with 0, and leaves the old cards-7.svg beside its own four, so
   printing cards-*.svg wastes a sheet of film. That keeps rule 7 at the cost of rule 10. Should the
   summary name a file that it leaves under a sheet's name?
