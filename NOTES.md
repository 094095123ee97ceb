# Notes

## Rules that must always hold
1. Scrolls may touch, but never overlap each other, the frame, a rail or an upright.
2. Scrolls come in mirrored pairs, and only off the smith's own forms.
3. Every scroll has at least two separate fastenings, each at a place where the iron really touches. Two are separate when they're at least a third of the scroll's size apart, measured where they touch that scroll.
4. Every scroll connects to the frame through its fastenings, and still does if any one collar is cut. A collar to a rail or an upright is a link to the frame, and a collar round three bars counts as one. A collar that holds only twins is a fastening of each, but no link to the frame.
5. Every collar goes round the bars that it holds, which run side by side and right through it. It holds two bars, or three where twins meet a middle upright.
6. Every collar has room in the finished gate, on every form that's accepted and on both sides of any rail or upright.
   - It has a quarter of a bar to spare beyond each lip. That's kept across the lip's whole width from the collar's own curls, and straight beyond the lip's middle from other iron, which includes other collars. So it needs 0.6 bars clear behind a rail or an upright.
   - The place where its bars touch is at least 1.6 bars from any iron that it doesn't hold, even behind a thin rail or upright, and from the ends of the scrolls that it does.
   - Every touch takes a collar, so a placement is refused if any of its collars would be cramped. That can happen between the two curls of a C of barely 15 bars, though the form itself is accepted.
7. Every gap over the limit is marked, and every mark is a real gap over the limit. Wherever such a ball passes, in either half or on the centre line, its centre is inside a mark that's at least as wide. The measure may be out by 0.1 mm at most, so if the list says none, no ball more than 0.1 mm over the limit passes anywhere.
8. The list matches the drawing: as many collars of each kind, the same gaps, and a bar of the right length for each scroll, rail and upright.
9. The drawing shows the whole gate, with the scrolls, rails and uprights at their true thickness, and none of them poking out beyond the frame.
10. No draft that was tried is better than the one that's kept. A draft with scrolls is better than an empty one. Then the better is the one whose widest gap, as listed, is less, then the one with fewer marks, and then the earlier. Drafts are compared before anything is left out.
11. `--omit` never leaves out a scroll that the smith didn't point at, other than its twin. Every scroll and collar that's drawn is exactly where it is without the option, and the list's count of scrolls left out is how many fewer the drawing has.
12. `--omit` is refused if what's left would break rule 3 or 4, once all the chosen pairs are out. Every collar that's left counts, whichever of its scrolls was placed first, and even if one of them is loose.

## Other rules

### The order
- Lengths are whole millimetres up to 10 m, and the bar is from 1 to 100 mm thick.
- The order of the forms doesn't matter, and nor does naming one twice.
- Uprights on opposite sides of a rail don't touch, even at the same X. An end sits wholly on its rail even if its corner just meets the arch. `--upright X` and `--upright X:0-HEIGHT` are the same upright, and a negative X is refused.
- A point of `--omit` that's badly written or outside the frame exits with 2, even in a job that would have exited with 1.
- `-o` is for a file, and not a pipe.

### The scrolls
- There's one C curve and one S curve, scaled to each size. An S may be laid either face up.
- A scroll is only added if it narrows a gap that's over the limit, by the same measure as the marks. So a frame with no such gap stays empty, and a form may go unused.
- A scroll never crosses the centre line, so a hole there can be too small for a pair even though one scroll would fit.
- The search leaves about 0.05 mm between touching bars (0.1 mm between twins), so that rounding can't make the drawing overlap.

### The drawing and the list
- Collars don't count toward closing a gap, and a ball of exactly the limit isn't over it.
- Where an opening's widest ball passes at several places, the mark goes on the centre line if it can, and as near the opening's middle as it can. That middle is only found roughly, so an opening that a perfectly placed mark would barely cover may get a second. The list counts marks, and a long opening may have several.
- The marks' diameters, and the list's widest gap, are rounded up to whole millimetres, unless they're within 0.01 mm of the one below.
- A collar round twins and a middle upright is listed among those to rails and uprights.
- A rail is listed as one whole piece, even where an upright passes through it.
- The frame is drawn 2.5 bars thick, outside the given sizes, and the sharp corners of a frame that's all arch are drawn blunt.
