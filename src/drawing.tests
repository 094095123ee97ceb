import ./fixtures { two_pair_gate }

test "the drawing has each scroll, collar and mark, and the list" {
  picture = svg(two_pair_gate(), [Gap { x: 201, y: 13_000, width: 301 }], 100)
  expect picture.count("class='scroll'") == 4 and picture.count("<title>C300</title>") == 4
  expect picture.count("class='collar'") == 8 and picture.contains("Collars: 8 ")
  expect picture.contains("translate({each(-300, 0, 300)} -400)")
  expect picture.contains("<circle class='gap' cx='10.05' cy='-650' r='150.5'")
}

expect frame_outline(Frame { width: 600, height: 800 }) == "M -300 0 H 300 V -800 L -300 -800 Z"

expect frame_outline(Frame { width: 600, height: 800, rise: 100 })
  == "M -300 0 H 300 V -700 A 500 500 0 0 0 -300 -700 Z"

test "mirrored marks don't print one label over the other" {
  (x, labels) = each((100, 1), (4000, 2))
  marks = [Gap { x, y: 13_000, width: 114 }, Gap { x: -x, y: 13_000, width: 114 }]
  expect svg(two_pair_gate(), marks, 100).count(">114<") == labels
}
