# Notes

## Open questions
- Should a C need a little more than 15 bars? Between the two curls of the tightest C, a collar can have as little as 0.22 bars to spare, which breaks rule 13. For now the C is accepted, and just that placement is refused. So rule 13 outranks keeping every accepted job's drawing, in the few jobs that would have had such a collar, such as `--width 404 --height 408 --arch 193 --bar 3 --gap 22 --drafts 1 --seed 2841 C45 C196 S83`.
- Does the quarter of a bar beyond a lip (rule 13) apply at the lip's corners too? From a collar's own curls, it's kept across the lip's whole width. From other iron, it's kept straight beyond the middle of the lip, and a third bar that passes at a slant may come within 0.15 bars (0.9 mm on the usual bar) of a rounded corner. That's left as it is, since asking more would change about one in twenty crowded designs, and accepted jobs have to keep their drawings.

## Rules that must always hold
1. Scrolls may touch, but never overlap each other, the frame, a rail or an upright.
2. Every scroll has at least two separate fastenings, each at a place where the iron really touches.
3. Every scroll connects to the frame through its fastenings, and still does if any one collar is cut. A collar to a rail or an upright is a link to the frame, and a collar round three bars counts as one.
4. Scrolls come in mirrored pairs, and only off the smith's own forms.
5. The list matches the drawing: as many collars of each kind, the same gaps, and a bar of the right length for each scroll, rail and upright.
6. Every gap over the limit is marked, and every mark is a real gap over the limit. Wherever such a ball passes, in either half or on the centre line, its centre is inside a mark that's at least as wide. The measure may be out by 0.1 mm at most.
7. Every collar goes round the bars that it holds, which run right through it, and has room in the finished gate, on both sides of any rail or upright. It holds two bars, or three where twins meet a middle upright.
8. The drawing shows the whole gate, with the scrolls, rails and uprights at their true thickness, and none of them poking out beyond the frame.
9. If the list says none, no ball more than 0.1 mm over the limit passes anywhere in the gate.
10. No draft that was tried is better than the one that's kept. A draft with scrolls is better than an empty one. Then the better is the one whose widest gap, as listed, is less, then the one with fewer marks, and then the earlier. Drafts are compared before anything is left out.
11. With `--omit`, every scroll and collar that's drawn is exactly where it is without it, and the list's count of scrolls left out is how many fewer the drawing has.
12. `--omit` never leaves out a scroll that the smith didn't point at, other than its twin. If what's left would break rule 2 or 3, it's refused.
13. On every form that's accepted, each collar has a quarter of a bar to spare beyond each lip, even from the other turns of its own curls.

## Other rules
- A gap is the diameter of the ball that passes through the gate, and collars don't count toward closing it. A ball of exactly the limit isn't over it.
- Two fastenings are separate when they're at least a third of the scroll's size apart, measured where they touch that scroll.
- A collar between twins is a fastening of each, but no link to the frame, unless it goes round a middle upright too. Then it's listed among those to rails and uprights.
- There's one C curve and one S curve, scaled to each size.
- Lengths are whole millimetres up to 10 m, and the bar is from 1 to 100 mm thick.
- `-o` is for a file, and not a pipe.
- A scroll never crosses the centre line, so a hole there can be too small for a pair even though one scroll would fit.
- The search leaves about 0.05 mm between touching bars (0.1 mm between twins), so that rounding can't make the drawing overlap. Bars more than 0.2 mm apart are never fastened.
- A collar only goes where two bars run side by side. A placement is refused if a collar would clash with another collar, with a third bar, or come within a quarter of a bar of another turn of a curl that it holds, as can happen between the two curls of a C of barely 15 bars. Nor may a collar's middle be within 1.6 bars of the end of a bar that it holds.
- For its lip and the room beyond, a collar round a rail or an upright needs 0.6 bars clear behind it, and always 1.6 bars from where the scroll touches. Every touch takes a collar, so no scroll rests on a rail or an upright that has less room than that behind it.
- Uprights on opposite sides of a rail don't touch, even at the same X. An end sits wholly on its rail even if its corner just meets the arch. `--upright X` and `--upright X:0-HEIGHT` are the same upright, and a negative X is refused.
- A rail is listed as one whole piece, even where an upright passes through it.
- A scroll is only added if it narrows a gap that's over the limit. So a frame with no such gap stays empty, and a form may go unused.
- The search works to the same measure as the marks, and only stops drafting early if no gap over the limit is left.
- An opening that one mark covers gets one mark. Where the widest ball passes at several places, the mark goes on the centre line if it can, and as near the opening's middle as it can. That middle is only found roughly, so an opening that a perfectly placed mark would barely cover may get a second. The list counts marks, and a long opening may have several. The marks mirror each other. Their diameters, and the list's widest gap, are rounded up to whole millimetres, unless they're within 0.01 mm of the one below.
- Rules 2 and 3 are judged once all the chosen pairs are out. Every collar that's left counts, whichever of its scrolls was placed first, and even if one of them is loose.
- A point of `--omit` that's badly written or outside the frame exits with 2, even in a job that would have exited with 1.
- The order of the forms doesn't matter, and nor does naming one twice. An S scroll may be laid either face up.
- The frame is drawn 2.5 bars thick, outside the given sizes, and the sharp corners of a frame that's all arch are drawn blunt. That affects no measurement.
