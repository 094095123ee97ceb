# Scrollwork for a gate

Fits a smith's C and S scrolls into a gate's frame. It slides and turns mirrored pairs until they rest on the frame or on earlier scrolls, working on the widest opening first. It saves an SVG with a collar at every fastening, and prints the bars to cut.

    stet build
    tmp/main --width 900 --height 1400 --arch 250 --gap 100 -o tmp/gate.svg C300 S360 C180 C110

```
Frame 900 x 1400 mm, arch 250 mm, bar 6 mm

Scroll  Count  Each (mm)  Total (mm)
C300       12       1009       12108
S360       10        934        9340
C180        8        597        4776
C110       16        357        5712
All        46                  31936

Collars: 125 (28 to the frame, 97 between scrolls)
Gaps over 100 mm: none
```

All lengths are in millimetres. A bar's length is measured along its middle and rounded up, with nothing allowed for forging the tips.

| Give | For |
|-|-|
| `C300`, `S360`, … | Each form: its shape, and the scroll's overall length, which has to be at least 15 times the bar |
| `--width`, `--height` | The inside of the frame |
| `--arch` | How much of the height is a round arch, up to half the width (0 by default) |
| `--gap` | The widest ball that may pass through (100) |
| `--bar` | The bar's thickness, seen from the front (6) |
| `--seed` | Another design from the same forms (1) |
| `--drafts` | How many designs to try while gaps remain (4) |
| `-o` | Where to save the drawing |

Gaps that it couldn't close are drawn as red circles, with their diameters. A form about as long as the gap limit usually closes them all. A garden gate takes about a second for each draft, and a 10 m square of 3,000 scrolls about a minute and a half.

It exits with 0 once there's a drawing, even one with marked gaps, with 1 if it could fasten no scroll, with 2 for a wrong option, and with 3 if the drawing or the list couldn't be written.

## How sure it is

**Checked as each pair is added** (src/gates.stet): it overlaps neither the frame nor another scroll, it has two fastenings that are well apart, the iron touches at each fastening, and each collar has room. It's proved that no gate can hold a pair that fails the first three checks, whatever is added later. The floating-point geometry that the checks measure with is only tested.

**Proved:**
- Every scroll has at least two fastenings, and a chain of fastenings that leads to the frame. That's proved of the right half, and mirroring it is only tested.
- The number of collars, and of collar shapes made for the drawing, is one for each fastening between twins and two for each other fastening of a pair. The list's counts of bars add up to the number of scrolls. Writing these out is only tested.
- In the right half, every sample over the limit is inside a mark, and every mark is such a sample. Measuring the samples, and mirroring and drawing the marks, are only tested.

**Only tested:** the bar lengths, and how well the search fills a frame. src/inspection.tests reads saved drawings back, and measures them for overlaps, fastenings, symmetry, lengths and gaps with none of the program's geometry.
