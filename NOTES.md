# Notes

## Open questions
- **What is a gap?** The spec doesn't say how one is measured. Here it's the diameter of the ball that passes through the gate, as in the rules for railings. It's sampled every 5 mm, so a true gap can be up to 7.1 mm wider than the widest sample.
- **When are two fastenings separate?** Here, when they're at least a third of the scroll's size apart, since two collars side by side act as one hinge.
- **Does a collar between the two scrolls of a pair count?** Here it's a fastening of each, but it doesn't connect them to the frame. They need another for that.
- **What shape are the smith's forms?** He only gives sizes, so there's one C curve and one S curve, scaled to each size.
- **How large can a gate be?** The spec has no limit, but the samples have to fit in memory. Lengths are whole millimetres up to 10 m, and the bar is from 1 to 100 mm thick.

## Rules that must always hold
1. Scrolls may touch, but never overlap each other or the frame.
2. Every scroll has at least two separate fastenings, each at a place where the iron really touches.
3. Every scroll connects to the frame through its fastenings.
4. Scrolls come in mirrored pairs, and only off the smith's own forms.
5. The list matches the drawing: as many collars, and a bar of the right length for each scroll.
6. Every sampled gap over the limit is marked, and nothing else is.
