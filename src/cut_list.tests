import ./fixtures { two_pair_gate }

// By hand, a C is 2 * 7.7257 units of bar, and 2 * 2.2521 units long. So 293.9 mm takes 1008.2 mm.
test "the list has the bars, the collars and the gaps" {
  marks = [Gap { x: 0, y: 13_000, width: 310 }, Gap { x: 0, y: 1800, width: 180 }]
  expect text(two_pair_gate(), marks, 100) == """
    Frame 600 x 800 mm, bar 6 mm

    Scroll  Count  Each (mm)  Total (mm)
    C300        4       1009        4036
    All         4                   4036

    Collars: 8 (4 to the frame, 4 between scrolls)
    Gaps over 100 mm: 2 marked, the widest 310 mm

    """
}

expect gap_line([], 120) == "Gaps over 120 mm: none"
