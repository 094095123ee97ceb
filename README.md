# Scrollwork for a gate

This program designs the ornamental ironwork of a gate. You give it the size of the frame, the scrolls that you can bend and the widest gap that you'll allow. It fills the frame with scrolls, saves a drawing as SVG, and prints a list of the bars to cut.

These are the words that it uses:
- A **scroll** is an iron bar that's curled at both ends, into a C or an S. Some sizes are counted in **bars**, which are thicknesses of that iron.
- A **form** is the jig that a scroll is bent on, and fixes its shape and its overall length. C300 is the form for a C that's 300 mm long.
- A **collar** is a band that fastens bars together where they touch. It stands a little proud of them at each end, and those ends are its **lips**.
- Each scroll has a **twin**, which is its mirror image across the gate's centre line. The two make a **pair**.
- A **gap** is measured by the diameter of the ball that passes through it.
- A **draft** is one try at filling the frame. The program slides and turns one pair at a time until it rests on the frame or on earlier scrolls, working on the widest opening first. If gaps remain, it makes another draft.

## Designing a gate

Run these two commands in the project's folder, to design an arched garden gate from four forms.

    stet build
    tmp/main --width 900 --height 1400 --arch 250 --gap 100 -o tmp/gate.svg C300 S360 C180 C110

The drawing is saved as tmp/gate.svg, which a browser can open, and this list is printed:

```
Frame 900 x 1400 mm, arch 250 mm, bar 6 mm

Scroll  Count  Each (mm)  Total (mm)
C300       12       1009       12108
S360       10        934        9340
C180        4        597        2388
C110       34        357       12138
All        60                  35974

Collars: 167 (36 to the frame, 131 between scrolls)
Gaps over 100 mm: none
```

All lengths are in millimetres. A bar's length is measured along its middle and rounded up, with nothing allowed for forging the tips.

| Give | For |
|-|-|
| `C300`, `S360`, … | Each form: its shape, and the scroll's overall length, which has to be at least 15 times the bar for a C, and 20 times for an S |
| `--width`, `--height` | The inside of the frame |
| `--arch` | How much of the height is a round arch, up to half the width (0 by default) |
| `--rail Y` | A level rail, Y above the inside bottom, which ends at the sides or the arch |
| `--upright X` | A pair of uprights, X either side of the centre line, from the bottom to the top or the arch. 0 gives a single one |
| `--upright X:LOW-HIGH` | Shorter ones. LOW is 0 or a rail's Y, and HIGH is a higher rail's Y or the frame's height |
| `--rail-size`, `--upright-size` | Their thicknesses from the front, from 1 to 100 (20 and 12) |
| `--gap` | The widest ball that may pass through, anywhere in the gate (100) |
| `--bar` | The bar's thickness, seen from the front (6) |
| `--seed` | Another design from the same forms (1) |
| `--drafts` | How many drafts to make while gaps remain (4) |
| `--omit X,Y` | Leaving out the pair of scrolls that's nearest a point |
| `-o` | Where to save the drawing |

Gaps that it couldn't close are drawn as red circles, with their diameters. A form that's a little shorter than the gap limit usually closes them all. The measure may be out by 0.1 mm at most, so if the list says none, no ball more than 0.1 mm over the limit passes anywhere.

If no draft closes every gap, it keeps the one whose widest gap is least, then the one with the fewest marks, and then the earliest. An empty draft gives way to any that has scrolls.

Every collar has a quarter of a bar to spare beyond each lip, so that you can close it. That room is kept across the lip's whole width from the collar's own curls, and straight beyond the lip's middle from other iron. A third bar may pass closer to a corner.

A garden gate takes about a second for each draft, and a 10 m square of 3,000 scrolls about a minute and a half.

It exits with 0 once there's a drawing, even one with marked gaps, with 1 if there's a gap over the limit and it could fasten no scroll anywhere, with 2 for a wrong option or an `--omit` that can't be carried out, and with 3 if the drawing or the list couldn't be written.

## Rails and uprights

Adding `--rail 450 --upright 0` to the gate above gives it a lock rail and a middle upright, and its list ends:

```
Rail at 450: 1 x 900 mm, 20 mm thick
Upright at 0, from 0 to 1400: 1 x 1400 mm, 12 mm thick

Collars: 131 (28 to the frame, 21 to rails and uprights, 82 between scrolls)
Gaps over 100 mm: none
```

Give as many as you like, in any order. Positions are whole millimetres, to the middle of the iron. A short upright stops at the near faces of its rails, and passes through any between. A length is the piece's greatest within the frame, rounded up, with nothing for tenons.

A rail mustn't touch the bottom, the top or another rail. An upright mustn't touch a side, another upright or its own mirror image, and an end has to sit wholly on its rail.

The scrolls fill the panels that are left, and a panel that takes none has its gaps marked. A collar goes right round a rail or an upright, so it needs room in the next panel too. Where twins touch a middle upright, one collar goes round all three bars.

## Leaving out a pair

If one pair looks crowded, or sits where the latch has to go, point at it with `--omit X,Y`. X is from the centre line and Y is above the inside bottom, in whole millimetres, and neither may be negative. Adding `--omit 370,1000` to the first gate above takes out two C110s, and its list ends:

```
Collars: 161 (34 to the frame, 127 between scrolls)
Gaps over 100 mm: 2 marked, the widest 105 mm
Left out: 2 scrolls
```

The design is found just as without the option. Then the scroll whose iron is nearest the point goes, with its twin and their collars. In a tie, it's the first in the drawing. Nothing is moved or put in its place, and the gaps are measured afresh.

Give as many points as you like, in any order, even to leave out every scroll. Each is measured against the whole design, and two that choose the same pair leave it out once. A point may be on the frame's inside edge, a rail or an upright. It's refused if it's outside the frame, or if the design needed no scrolls.

It's also refused if a scroll that's left would be loose, as small ones that hang on a large one often are. It never leaves out a pair that you didn't point at. A scroll is loose if it would be:
1. without two separate fastenings,
2. without a link to the frame, a rail or an upright, or
3. hanging on one collar, so that cutting some single collar of the gate would leave it no such link. A collar round three bars counts as one. Two collars are enough for a group of scrolls, however close together they are, so look at how a group is held before you make it.

Nothing is saved. It names each loose pair once, for the first of those reasons that fits, and says where it has a tip. With `--omit 402,924`, that gate gives:

    scrollwork: --omit would leave the C110 at 372,1000 without two separate fastenings

Add `--omit 372,1000` to leave out that pair too. With `--omit 82,302`, it names three, of which the first is `the C300 at 138,218 hanging on one collar`.

## What is proved

The proofs are about the design that the program holds in memory. They take its measurements on trust, and don't cover its input and output. `stet prove` checks them.

These rules are checked as each pair is added, and are proved to stay true in both halves, whatever is added or left out later:
- No scroll overlaps the frame, a rail, an upright or another scroll.
- The iron touches at every collar, to within 0.2 mm.
- Every collar has room, on both sides of any rail or upright that it goes round. It's clear of the other collars, of the iron that it doesn't hold, and of the ends and other turns of the curls that it does.
- Each scroll has two collars that are at least a third of its size apart.
- A chain of collars leads from each scroll to the frame, a rail or an upright, and one still does if any one collar is cut.

The last two are checked again when pairs are left out. They don't promise that the two collars that hold a group of scrolls are far apart.

These are proved too:
- Each scroll has a twin, and their collars mirror each other. Twins share one collar where they're fastened to each other or round a middle upright. Only a collar round a middle upright holds three bars.
- Rails and uprights are refused just when they break the rules above for where they may go.
- A design has the frame, the rails, the uprights and the bar that were ordered, and each scroll is named for one of your forms.
- The list counts each scroll once, in the row for its form and length.
- The drawing is given one collar shape for each collar.
- Wherever a ball over the limit passes, its centre is inside a mark that's at least as wide. Every mark is a gap that was measured as over the limit, and the marks mirror each other. This is proved for balls centred on a 0.05 mm grid, and trusts a shortcut by which one measurement rules out a whole patch.
- The search stops just when a draft has no gap over the limit, or the drafts run out. It keeps the best that it tried, by the order above, and keeps an empty one only if all were empty.
- `--omit` takes out just the pairs that are nearest its points, the first in a tie, and just the collars that hold them. Every other scroll and collar stays exactly where it was.
- Given points inside the frame, `--omit` is refused just when there are no scrolls, or when one that's left would lack its two collars or its chain to the frame, or would hang on one collar.

## What is only tested

Everything else is only tested, by `stet test --scripts`.
- **Measuring** covers distances, lengths, reflections and whether a point is inside the frame. So only tests show that a scroll is bent to its form's shape and size, that a collar lies across its bars and they run right through it, and that its room comes to a quarter of a bar.
- **For gaps,** tests show that the shortcut is safe, that the measure is within 0.1 mm in both halves, and that an opening gets one mark if one covers it.
- **For the search,** they show that a good pair is accepted, and how well a frame is filled.
- **Input** covers reading the options, refusing a form just when it's too tight, and handing the design from one step to the next.
- **Output** covers writing the drawing, the list and the messages. That includes the list's totals, its counts of collars and of scrolls left out, the lengths of rails and uprights, and which scrolls a refusal names.

The tests read saved drawings back, and measure them with none of the program's geometry. They look at the view, the frame, the rails and the uprights, at each scroll's thickness, shape and size, at overlaps and symmetry, at whether each collar goes round its bars and has room beyond its lips, and at every line of the list. They cut each collar in turn, to see that no scroll comes free. They also roll a ball over the whole gate, to check the gaps and their marks to within 0.1 mm. For `--omit`, they rub the pairs out of the whole drawing, and expect just what's left, or a refusal that names just the loose scrolls.

## Reading the code

Start at src/main.stet, which checks the order, makes a plan and saves it. The search in src/design.stet only proposes pairs, and src/gates.stet decides whether each may be added, so the rules of a gate are stated there. src/gaps.stet marks the gaps that are left.

Most modules have their tests beside them. src/main.tests and src/end_to_end/ run the whole command, and src/inspection/ measures the drawings that it saves.
