# Reviews

## 2027-01-08, of 8d8be8a

### Bug: with the smallest S that's allowed, most of a gate is left empty
- **Input:** `--width 3000 --height 2000 S90 -o gate.svg`. S90 is allowed for the default bar, and 90 is the size that the program names when it refuses an S80.
- **The right answer** is a gate whose large gaps are filled. SPEC.md says that the scrolls "fill the large gaps", and README.md that a form about as long as the gap limit usually closes them all. In this frame C90 closes every gap with 972 scrolls, and S100 with 1,198. S90 itself closes every gap of a 400 mm square. If it's too tight to fill a gate, the smith should be told so.
- **What it did:** it exits with 0, with 50 scrolls in the corners and at the ends of the centre line, and "44 marked, the widest 1910 mm". The marks are right. With `--drafts 100` the widest is still 1684 mm.
- **It isn't one unlucky job.** S90 leaves a gap of 547 mm in a frame of 900 x 1400, where S94 leaves none, and of the whole height in 3600 x 1800. S91 to S93 leave over 500 mm in a 1200 mm square. `--bar 8 S120` and `--bar 10 S150` leave over 1300 mm in 3000 x 2000. And `--width 2000 --height 2000 --gap 1999 S90` exits with 1, "found no way to fasten a pair", though `--drafts 100` finds a pair that closes the gap. I saw all this only where the one form was an S of under 16 bars.

### For the owner to decide
1. **Should `--omit` be able to leave a group of scrolls standing on one collar?** On README.md's first gate, `--omit 82,302` is refused, and names the C110 at 34,174. Adding `--omit 34,174` then exits with 0, and gives no warning. But the C300 that stands on the bottom at 180,0 is left with that one collar to the frame. Its other three are all to a C110 inside it, which is fastened to nothing else, so the two can swing together, as can their twins. Each has two separate collars and a chain to the frame, so the written rules hold, but not their purpose. 7 of about 750 random removals that were accepted left such a group.
2. **NOTES.md's open question still stands.** 11 of that gate's 30 pairs can't be left out alone. The refusals that I tried named just the loose scrolls, and each point that I gave back chose the right one.

### What I tried
- About 1,600 random drawings, measured from the SVG by a checker of my own: overlaps, two separate collars, chains to the frame, room for collars, the list's counts and scroll lengths, and false or missing marks. About 470 of them had bars from 1 to 100 mm, and many of those had arches, rails and uprights. No rule was broken.
- About 1,080 random uses of `--omit`, each compared with rubbing the pairs out of the whole drawing. All agreed, in what was left and in what was refused.
- Points on and just past the sides, the arch and its spring, badly written points, odd bars and seeds, forms repeated and reordered, and one core against four.
- Saving through a link and a dangling link, to a pipe, a folder and a missing folder, and printing to a full disk. A refusal keeps the old drawing.
- Frames from 1 mm to 10 m, gap limits from 1 mm to 10 m, and close railings. Nothing panicked. A 10 m square of 1,978 scrolls took 18 s for one draft.
- Eight drawings, by eye in a browser.
