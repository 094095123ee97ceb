import ./fixtures { beside_upright, gate_of, plan_of, two_pair_gate, upright }

// By hand, a C is 2 * 7.7257 units of bar, and 2 * 2.2521 units long. So 293.9 mm takes 1008.2 mm.
test "the list has the bars, the collars and the gaps" {
  marks = [Gap { x: 0, y: 13_000, width: 310 }, Gap { x: 0, y: 1800, width: 180 }]
  expect text(plan_of(two_pair_gate(), marks)) == """
    Frame 600 x 800 mm, bar 6 mm

    Scroll  Count  Each (mm)  Total (mm)
    C300        4       1009        4036
    All         4                   4036

    Collars: 8 (4 to the frame, 4 between scrolls)
    Gaps over 100 mm: 2 marked, the widest 310 mm

    """
}

expect gap_line([], 120) == "Gaps over 120 mm: none"

test "a collar round twins and a middle upright counts once, among those to uprights" {
  (x, count) = each((0, 1), (100, 2))
  (frame, pair) = beside_upright(x, 12)
  expect text(plan_of(gate_of([pair], frame))).ends_with("""
    2018

    Upright at {x}, from 0 to 800: {count} x 800 mm, 12 mm thick

    Collars: {count + 2} (2 to the frame, {count} to rails and uprights, 0 between scrolls)
    Gaps over 100 mm: none

    """)
}

// This arch passes just through (300, 400).
const fanlight = Frame { width: 1000, height: 500, rise: 500 }

test "under an arch, a length is the greatest across the iron, and a whole one isn't rounded up" {
  expect [409, 410, 411].map(y => rail_length(fanlight, y)) == [603, 600, 598]
  expect [0, 305, 306, 308].map(x => upright_length(fanlight, upright(x, 0, 500)))
    == [500, 401, 400, 399]
  expect upright_length(Frame { ..fanlight, rail_size: 25 }, upright(306, 100, 500)) == 288
}
