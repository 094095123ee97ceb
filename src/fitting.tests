import ./fixtures { empty_gate, gate_of, level_pair, upright }
import ./frames { Frame }
import ./scrolls { Form, Shape }

fn dropped(shape: Shape, size: Int, angle: F64, at: Point) -> Scroll {
  var scroll = Form { shape, size }.bend(6.0)
  scroll.move(angle, at)
  scroll
}

test "a scroll near a corner slides into it" {
  var gate = empty_gate()
  pair = fit(gate, dropped(:c, 200, 3.0, point(180.0, 90.0)), 90.0) else panic("it fits")
  expect pair.fastenings.map(fastening => fastening.support) == [:frame, :frame, :frame]
  expect gate.add(pair) is none
}

test "a scroll that's wider than its half turns to fit, and meets its twin" {
  var gate = empty_gate()
  scroll = dropped(each(Shape.all), 360, 0.3, point(150.0, 400.0))
  pair = fit(gate, scroll, 150.0) else panic("it fits")
  expect pair.fastenings.any(fastening => fastening.support is :twin)
  expect pair.right.bar_length() == scroll.bar_length()
  expect gate.add(pair) is none
}

test "a scroll comes to rest on an earlier one" {
  var gate = gate_of([level_pair(400.0)])
  pair = fit(gate, dropped(:s, 200, 0.0, point(180.0, 270.0)), 50.0) else panic("it fits")
  expect pair.fastenings.any(fastening => fastening.support == :pair(0))
  expect gate.add(pair) is none
}

test "a scroll doesn't fit if it's too large, or has nothing in reach" {
  expect fit(empty_gate(), dropped(:c, each(90, 1200), 1.0, point(150.0, 400.0)), 150.0) is none
}

test "a scroll slides into the corner between a rail and an upright" {
  frame = Frame { width: 900, height: 1400, rails: [390], uprights: [upright(306, 0, 1400)] }
  var gate = Gate.new(frame, 6.0)
  pair = fit(gate, dropped(:c, 200, 3.0, point(180.0, 490.0)), 90.0) else panic("it fits")
  supports = pair.fastenings.map(fastening => fastening.support)
  expect supports.size == 3 and frame.members()[..2].all(member => supports.has(:member(member)))
  expect gate.add(pair) is none
}

test "a scroll meets a middle upright, and not its twin behind that" {
  frame = Frame {
    width: 600,
    height: 800,
    uprights: [upright(0, 0, 800)],
    upright_size: each(1, 12),
  }

  var gate = Gate.new(frame, 6.0)
  pair = fit(gate, dropped(:c, 360, 0.3, point(150.0, 400.0)), 140.0) else panic("it fits")
  expect pair.fastenings.any(fastening => fastening.support == :member(frame.members()[0]))
  expect gate.add(pair) is none
}

test "iron in the next panel makes no difference to a fit" {
  frame = Frame { width: 600, height: 800, rails: [295], rail_size: 1 }
  scroll = dropped(:s, 200, F64(each(0..12)) / 4.0, point(180.0, 240.0))
  expect fit(gate_of([level_pair(400.0)], frame), scroll, 50.0)
    == fit(gate_of([], frame), scroll, 50.0)
}
