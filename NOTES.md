# Notes

## Open questions
- **What is a gap?** The spec doesn't say how one is measured. Here it's the diameter of the ball that passes through the gate, as in the rules for railings. It's sampled every 5 mm, so a true gap can be up to 7.1 mm wider than the widest sample.
- **Should the limit hold between the samples too?** The spec only asks that sampled gaps be marked, so here it doesn't, and that's common. Of 20 seeds of README.md's gate, all list no gap over 100 mm, but 13 pass a wider ball, of up to 105 mm. A 2000 x 104 frame is left empty. If the limit is a safety rule, the program could measure between the samples, at the cost of more scrolls and marks.
- **Which draft is better, if their widest gaps tie?** Here it's the earlier, unless that's empty. It could be the one with fewer gaps: 168 x 1574 with S251 keeps a draft with 5 marks, over one with 2.
- **Should the drawing go down a pipe?** Here `-o` is for a file. A named pipe is refused, and with /dev/stdout the list follows the SVG, which spoils it. The list could go to standard error in that case.
- **When are two fastenings separate?** Here, when they're at least a third of the scroll's size apart, since two collars side by side act as one hinge.
- **Does a collar between the two scrolls of a pair count?** Here it's a fastening of each, but it doesn't connect them to the frame. They need another for that.
- **What shape are the smith's forms?** He only gives sizes, so there's one C curve and one S curve, scaled to each size.
- **How large can a gate be?** The spec has no limit, but the samples have to fit in memory. Lengths are whole millimetres up to 10 m, and the bar is from 1 to 100 mm thick.

## Rules that must always hold
1. Scrolls may touch, but never overlap each other or the frame.
2. Every scroll has at least two separate fastenings, each at a place where the iron really touches.
3. Every scroll connects to the frame through its fastenings.
4. Scrolls come in mirrored pairs, and only off the smith's own forms.
5. The list matches the drawing: as many collars, and a bar of the right length for each scroll.
6. Every sampled gap over the limit is marked, and nothing else is.
7. Every collar goes round the two bars that it holds, which run right through it, and has room in the finished gate.
8. The drawing shows the whole gate, with the scrolls at their true thickness.

## Other rules
- A scroll never crosses the centre line, so a hole there can be too small for a pair even though one scroll would fit.
- The search leaves about 0.05 mm between touching bars (0.1 mm between twins), so that rounding can't make the drawing overlap. Bars more than 0.2 mm apart are never fastened.
- A collar only goes where two bars run side by side. A placement is refused if a collar would clash with another collar, with a third bar, or with the tip of a curl that it holds, as can happen on an S of under 17 bars. Nor may a collar's middle be within 1.6 bars of the end of a bar that it holds.
- A scroll is only added if it narrows a gap that's over the limit. So a frame with no such gap stays empty, and a form may go unused.
- Of the drafts, the first with no gap over the limit is kept, or else the one whose widest gap is least.
- A sample has no mark of its own if it's inside a mark that's at least as wide, so the list counts marks, and a long opening may have several. Gaps are rounded up to whole millimetres, and collars don't count toward closing them.
- The order of the forms doesn't matter, and nor does naming one twice. An S scroll may be laid either face up.
- The frame is drawn 2.5 bars thick, outside the given sizes, and the sharp corners of a frame that's all arch are drawn blunt. That affects no measurement.
