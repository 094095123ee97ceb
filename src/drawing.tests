import ./cut_list
import ./fixtures { beside_upright, gate_of, plan_of, two_pair_gate, upright }
import ./units { Steps }

test "the drawing has each scroll, collar and mark, and the list" {
  plan = plan_of(two_pair_gate(), [Gap { x: 201, y: 13_000, width: 301 }])
  picture = svg(plan, cut_list.text(plan))
  expect picture.count("class='scroll'") == 4 and picture.count("<title>C300</title>") == 4
  expect picture.count("class='collar'") == 8 and picture.contains("Collars: 8 ")
  expect picture.contains("translate({each(-300, 0, 300)} -400)")
  expect picture.contains("<circle class='gap' cx='10.05' cy='-650' r='150.5'")
}

expect frame_outline(Frame { width: 600, height: 800 }) == "M -300 0 H 300 V -800 L -300 -800 Z"

expect frame_outline(Frame { width: 600, height: 800, rise: 100 })
  == "M -300 0 H 300 V -700 A 500 500 0 0 0 -300 -700 Z"

test "mirrored marks don't print one label over the other" {
  (x, labels) = each((Steps(100), 1), (Steps(4000), 2))
  marks = [Gap { x, y: 13_000, width: 114 }, Gap { x: -x, y: 13_000, width: 114 }]
  expect svg(plan_of(two_pair_gate(), marks), "").count(">114<") == labels
}

test "a collar goes right round an upright, and round both twins at a middle one" {
  (x, count, width) = each((0, 1, "46.2"), (100, 2, "40.2"))
  (frame, pair) = beside_upright(x, 30)
  picture = svg(plan_of(gate_of([pair], frame)), "")
  expect picture.count("class='upright'") == count and picture.count("width='{width}'") == count
}

test "an arch cuts the ends of rails and uprights" {
  uprights = [upright(0, 0, 800), upright(134, 0, 800)]
  frame = Frame { width: 600, height: 800, rise: 100, rails: [400, 700, 770], uprights }
  arc = "A 500 500 0 0 0"
  expect frame.members().map(member => member_outline(member, frame)) == [
    "M -300 -390 H 300 L 300 -410 L -300 -410 Z",
    "M -300 -690 H 300 L 300 -700 {arc} 286.182 -710 L -286.182 -710 {arc} -300 -700 Z",
    "M -195.959 -760 H 195.959 L 195.959 -760 {arc} 140 -780 L -140 -780 {arc} -195.959 -760 Z",
    "M -6 0 H 6 L 6 -799.964 {arc} 0 -800 {arc} -6 -799.964 Z",
    "M 128 0 H 140 L 140 -780 {arc} 128 -783.338 Z",
    "M -140 0 H -128 L -128 -783.338 {arc} -140 -780 Z",
  ]
}
