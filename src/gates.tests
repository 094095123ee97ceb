import ./arcs { point }
import ./collars { Support }
import ./fixtures {
  backing_pair, beside_upright, empty_gate, gate_of, level_pair, middle_upright, two_pair_gate,
  upright,
}
import ./scrolls { Form }

fn refusal(take gate: Gate, pair: Pair) -> Refusal? { gate.add(pair) }

test "twins share a collar, and other fastenings take one on each side" {
  gate = two_pair_gate()
  expect gate.scrolls.map(scroll => scroll.centre.x) == [150.0, -150.0, 150.0, -150.0]
  expect gate.collars.map(collar => collar.at.x)
    == [0.0, 300.0, -300.0, 0.0, 300.0, -300.0, 150.0, -150.0]
  expect gate.collars.map(collar => (collar.scroll, collar.other_scroll() else -1))
    == [(0, 1), (0, -1), (1, -1), (2, 3), (2, -1), (3, -1), (2, 0), (3, 1)]
}

test "a scroll can't cross the frame or the centre line" {
  var pair = level_pair(400.0)
  pair.right.move(
    0.0,
    each(point(0.1, 0.0), point(-0.1, 0.0), point(0.0, 390.0), point(0.0, -900.0)),
  )
  expect refusal(empty_gate(), pair) == :out_of_bounds
}

test "scrolls may touch, but neither overlap nor be fastened across a space" {
  gate = gate_of([level_pair(400.0)])
  expect refusal(gate, backing_pair(each(0.001, 0.19))) is none
  expect refusal(gate, backing_pair(-0.001)) == :overlaps
  expect refusal(gate, level_pair(each(400.0, 430.0))) == :overlaps
  expect refusal(gate, backing_pair(0.21)) == :not_touching
}

test "a fastening has to be on the support that it names" {
  var pair = level_pair(400.0)
  (index, support) = each((0, Support.frame), (1, Support.twin), (1, Support.pair(0)))
  pair.fastenings[index].support = support
  expect refusal(empty_gate(), pair) == :not_touching
}

test "a collar that twins share is on the centre line" {
  var pair = level_pair(400.0)
  pair.fastenings[0].at.x = 0.01
  expect refusal(empty_gate(), pair) == :not_touching
}

test "one fastening isn't enough, even if it's given twice" {
  var pair = level_pair(400.0)
  pair.fastenings = List.filled(each(0, 1, 2), pair.fastenings[1])
  expect refusal(empty_gate(), pair) == :no_separate_fastenings
}

// Returns a pair of upright Cs, each with both curls on a support whose face is at `x`.
fn standing_pair(x: F64, support: Support) -> Pair {
  var right = Form { shape: :c, size: 300 }.bend(6.0)
  curl_top = right.arcs[9].end()
  right.move(90.0.to_radians(), point(x + 3.05 + curl_top.y, 400.0))
  fastenings = [-curl_top.x, curl_top.x].map(up => Fastening {
    at: point(x, 400.0 + up),
    across: point(1.0, 0.0),
    support,
  })

  Pair { right, fastenings }
}

test "twins that only hold each other are refused" {
  expect refusal(empty_gate(), standing_pair(0.0, :twin)) == :too_few_anchors
}

test "two collars can't be in one place" {
  var pair = level_pair(400.0)
  pair.fastenings.push(Fastening { ..pair.fastenings[1], at: point(300.0, 401.0) })
  expect refusal(empty_gate(), pair) == :no_room_for_collar
}

test "a scroll can't cross a rail or an upright, or press into one" {
  frame = each(
    Frame { width: 600, height: 800, rails: [400], rail_size: 1 },
    Frame { width: 600, height: 800, uprights: [upright(150, 0, 800)], upright_size: 1 },
    Frame { width: 600, height: 800, uprights: [upright(0, 0, 800)], upright_size: 1 },
  )
  expect refusal(Gate.new(frame, 6.0), level_pair(400.0)) == :overlaps
}

test "a scroll may pass over the end of a short upright" {
  frame = Frame { width: 600, height: 800, rails: [200], uprights: [upright(each(0, 150), 0, 200)] }
  expect refusal(Gate.new(frame, 6.0), level_pair(400.0)) is none
}

test "twins share one collar round a middle upright, and a pair of uprights takes two" {
  x = each(0, 100)
  (frame, pair) = beside_upright(x, each(1, 12, 100))
  held = gate_of([pair], frame).collars.filter(collar => collar.support is :member(_))
  expect held.map(collar => collar.support) == frame.members().map(member => Support.member(member))
  expect held.map(collar => (collar.scroll, collar.other_scroll() else -1))
    == if x == 0 { [(0, 1)] } else { [(0, -1), (1, -1)] }
}

test "a middle upright is enough to link both twins to the frame" {
  (frame, _) = beside_upright(0, 12)
  expect gate_of([standing_pair(6.0, middle_upright(12))], frame).collars.size == 2
}

test "a fastening has to be on the member that it names, which has to be the frame's" {
  (frame, pair) = beside_upright(100, 12)
  expect refusal(Gate.new(Frame { ..frame, uprights: [] }, 6.0), pair) == :not_touching
  wrong = each(
    Fastening { ..pair.fastenings[0], support: :member(frame.members()[1]) },
    Fastening { ..pair.fastenings[0], support: :frame },
    Fastening { ..pair.fastenings[0], across: point(-1.0, 0.0) },
  )
  expect refusal(Gate.new(frame, 6.0), Pair { ..pair, fastenings: [wrong, pair.fastenings[1]] })
    == :not_touching
}

// At 420 the collars are clear of each other, but each one's lip would lie on the other's scroll.
test "a collar needs room in the next panel, whichever came first" {
  (frame, outer) = beside_upright(350, 100)
  (y, has_room) = each((400.0, false), (420.0, false), (430.0, true))
  expected: Refusal? = if has_room { none } else { :no_room_for_collar }
  var inner = level_pair(y)
  inner.fastenings[1].support = outer.fastenings[0].support
  expect refusal(gate_of([outer], frame), inner) == expected
  expect refusal(gate_of([inner], frame), outer) == expected
}
