# Reviews

## 2027-01-08, of 8d8be8a

### Bug: with the smallest S that's allowed, most of a gate is left empty
- **Input:** `--width 3000 --height 2000 S90 -o gate.svg`. S90 is allowed for the default bar, and 90 is the size that the program names when it refuses an S80.
- **The right answer** is a gate whose large gaps are filled. SPEC.md says that the scrolls "fill the large gaps", and README.md that a form about as long as the gap limit usually closes them all. In this frame C90 closes every gap with 972 scrolls, and S100 with 1,198. S90 itself closes every gap of a 400 mm square. If it's too tight to fill a gate, the smith should be told so.
- **What it did:** it exits with 0, with 50 scrolls in the corners and at the ends of the centre line, and "44 marked, the widest 1910 mm". The marks are right. With `--drafts 100` the widest is still 1684 mm.
- **It isn't one unlucky job.** S90 leaves a gap of 547 mm in a frame of 900 x 1400, where S94 leaves none, and of the whole height in 3600 x 1800. S91 to S93 leave over 500 mm in a 1200 mm square. `--bar 8 S120` and `--bar 10 S150` leave over 1300 mm in 3000 x 2000. And `--width 2000 --height 2000 --gap 1999 S90` exits with 1, "found no way to fasten a pair", though `--drafts 100` finds a pair that closes the gap. I saw all this only where the one form was an S of under 16 bars.

### For the owner to decide
1. **Should `--omit` be able to leave a group of scrolls standing on one collar?** On README.md's first gate, `--omit 82,302` is refused, and names the C110 at 34,174. Adding `--omit 34,174` then exits with 0, and gives no warning. But the C300 that stands on the bottom at 180,0 is left with that one collar to the frame. Its other three are all to a C110 inside it, which is fastened to nothing else, so the two can swing together, as can their twins. Each has two separate collars and a chain to the frame, so the written rules hold, but not their purpose. 7 of about 750 random removals that were accepted left such a group.
2. **NOTES.md's open question still stands.** 11 of that gate's 30 pairs can't be left out alone. The refusals that I tried named just the loose scrolls, and each point that I gave back chose the right one.

### What I tried
- About 1,600 random drawings, measured from the SVG by a checker of my own: overlaps, two separate collars, chains to the frame, room for collars, the list's counts and scroll lengths, and false or missing marks. About 470 of them had bars from 1 to 100 mm, and many of those had arches, rails and uprights. No rule was broken.
- About 1,080 random uses of `--omit`, each compared with rubbing the pairs out of the whole drawing. All agreed, in what was left and in what was refused.
- Points on and just past the sides, the arch and its spring, badly written points, odd bars and seeds, forms repeated and reordered, and one core against four.
- Saving through a link and a dangling link, to a pipe, a folder and a missing folder, and printing to a full disk. A refusal keeps the old drawing.
- Frames from 1 mm to 10 m, gap limits from 1 mm to 10 m, and close railings. Nothing panicked. A 10 m square of 1,978 scrolls took 18 s for one draft.
- Eight drawings, by eye in a browser.

## 2027-01-08, a second review, of e39bec8

The code is the same as above, so that review's bug and questions still stand.

### Bug (small): on a tight S, a collar has almost no room beyond its lip
- **Input:** `--width 400 --height 400 S100 -o gate.svg`, with the default 6 mm bar.
- **The right answer** leaves 1.5 mm beyond every collar's lip, since NOTES.md says that "a collar keeps a quarter of a bar to spare beyond each lip", with no exception. The smith needs some room to get the collar round the bar.
- **What it did:** it exits with 0, and the collar at 184.5,131.3 is 0.09 mm from the innermost turn of the curl that it holds. 14 of the 69 collars have under 0.5 mm. Nothing overlaps.
- **How far it goes.** In a frame of 900 x 1400, the least room is 0.05 mm with S100, 0.39 mm with S105 and 0.83 mm with S110. S120, C90 and README.md's first gate keep the 1.5 mm from their tips. So I saw it only on an S of under 20 bars. If the owner is content with a lip that just clears the tip, then it's NOTES.md that's wrong.

### What I tried, where the first review didn't
- About 52,000 layouts of rails and uprights, many within a millimetre of a limit or cut by an arch, against arithmetic of my own. The same ones were refused, and every listed length agreed. None of the 16,000 drawings had a corner outside the frame.
- 1,588 drawings with 12,000 marks, for an opening that has two marks where one would do. There was none.
- 217 jobs with `--drafts` from 1 to 6. More drafts never gave a worse design, and a tie kept the earlier one.
- 29,000 collars on small scrolls, against the other turns of the curls that they hold. That found the bug above, and no overlap.
- How well it fills: 400 garden gates with one form as long as the gap limit, of which 394 closed every gap. In 1,660 jobs with bars from 1 to 100 mm and forms of 16 to 200 bars, no gap was left more than a quarter over the limit, and just two, with narrow panels, exited with 1. In about 2,000 frames around the least that holds a pair of C300s or S300s, it never gave up on a frame larger than one that it had managed.
- 868 designs without `--omit`, for twins that hang on two close collars. In the worst, those were still 0.3 of the scroll's size apart.
- Time, on 10 m fences, railings, arches of 1 mm and gap limits down to 1 mm. The slowest took 67 s, for four drafts of 700 scrolls from six forms. A garden gate with 32 forms and `--gap 40` took 44 s.
- Forms in lower case, in Cyrillic and in bad UTF-8, options given twice or cut short, the extreme seeds, a closed standard output, and the list sent to the drawing's own file.
- Four drawings by eye: a very shallow arch, dog bars with rails in an arch, a frame that's all arch, and a thick bar.
