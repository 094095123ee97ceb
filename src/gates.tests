import ./arcs { point }
import ./fixtures {
  backing_pair, beside_upright, empty_gate, gate_of, level_pair, two_pair_gate, upright,
}
import ./scrolls { Shape }

fn refusal(take gate: Gate, pair: Pair) -> Refusal? { gate.add(pair) }

test "twins share a collar, and other fastenings take one on each side" {
  gate = two_pair_gate()
  expect gate.scrolls.map(scroll => scroll.centre.x) == [150.0, -150.0, 150.0, -150.0]
  expect gate.collars.map(collar => collar.at.x)
    == [0.0, 300.0, -300.0, 0.0, 300.0, -300.0, 150.0, -150.0]
  expect gate.collars.map(collar => (collar.scroll, collar.other_scroll() else -1))
    == [(0, 1), (0, -1), (1, -1), (2, 3), (2, -1), (3, -1), (2, 0), (3, 1)]
}

test "a scroll can't cross the frame or the centre line" {
  var pair = level_pair(400.0)
  pair.right.move(
    0.0,
    each(point(0.1, 0.0), point(-0.1, 0.0), point(0.0, 390.0), point(0.0, -900.0)),
  )
  expect refusal(empty_gate(), pair) == :out_of_bounds
}

test "scrolls may touch, but neither overlap nor be fastened across a space" {
  gate = gate_of([level_pair(400.0)])
  expect refusal(gate, backing_pair(each(0.001, 0.19))) is none
  expect refusal(gate, backing_pair(-0.001)) == :overlaps
  expect refusal(gate, level_pair(each(400.0, 430.0))) == :overlaps
  expect refusal(gate, backing_pair(0.21)) == :not_touching
}

test "a fastening has to be on the support that it names" {
  var pair = level_pair(400.0)
  (index, support) = each((0, Support.frame), (1, Support.twin), (1, Support.pair(0)))
  pair.fastenings[index].support = support
  expect refusal(empty_gate(), pair) == :not_touching
}

test "a collar that twins share is on the centre line" {
  var pair = level_pair(400.0)
  pair.fastenings[0].at.x = 0.01
  expect refusal(empty_gate(), pair) == :not_touching
}

test "one fastening isn't enough, even if it's given twice" {
  var pair = level_pair(400.0)
  pair.fastenings = List.filled(each(0, 1, 2), pair.fastenings[1])
  expect refusal(empty_gate(), pair) == :no_separate_fastenings
}

test "twins that only hold each other are refused" {
  var right = Form { shape: :c, size: 300 }.bend(6.0)
  curl_top = right.arcs[9].end()
  right.move(90.0.to_radians(), point(curl_top.y + 3.05, 400.0))
  fastenings = [-curl_top.x, curl_top.x].map(up => Fastening {
    at: point(0.0, 400.0 + up),
    across: point(1.0, 0.0),
    support: :twin,
  })

  expect refusal(empty_gate(), Pair { right, fastenings }) == :not_connected
}

test "two collars can't be in one place" {
  var pair = level_pair(400.0)
  pair.fastenings.push(Fastening { ..pair.fastenings[1], at: point(300.0, 401.0) })
  expect refusal(empty_gate(), pair) == :no_room_for_collar
}

// The claims measure room with these same functions, so these tests pin the distances. For a 6 mm
// bar, a collar needs 9.6 mm all round.
fn collar_at(x: F64, y: F64) -> Collar {
  Collar { at: point(x, y), across: point(1.0, 0.0), scroll: 1, support: :pair(1) }
}

test "collars clash if their circles overlap" {
  (apart, clash) = each((19.1, true), (19.3, false))
  expect collars_clash(collar_at(50.0, 50.0), collar_at(50.0, 50.0 + apart), 6.0) == clash
}

test "a collar has no room beside a scroll or a frame that it doesn't hold" {
  frame = Frame { width: 800, height: 800 }
  third = level_pair(400.0).right  // Its left face is at x = 0.05.
  (space, has_room) = each((9.5, false), (9.7, true))
  collar = each(collar_at(0.05 - space, 400.0), collar_at(200.0, space))
  expect collar.has_room(frame, 6.0, [third]) == has_room
}

test "a collar has no room between a curl and its tip, if the S is very tight" {
  (size, has_room) = each((90, false), (102, false), (120, true))

  // A bar that's 5 mm thinner gives the same curve as a 6 mm bar would, if that were accepted.
  var scroll = Form { shape: :s, size: size - 5 }.bend(1.0)
  scroll.move(0.0, point(150.0, 400.0))
  turn = scroll.arcs[each(3, 10)]
  outward = (turn.from + turn.to).normalize_or_zero()
  expect has_room_outside(scroll, turn, outward) == has_room
}

// Whether a collar has room on the outer face of one of the scroll's arcs.
fn has_room_outside(scroll: Scroll, arc: arcs.Arc, spoke: Point) -> Bool {
  collar = Collar { at: arc.at(spoke) + spoke * 3.0, across: -spoke, scroll: 0, support: :pair(1) }
  collar.has_room(empty_gate().frame, 6.0, [scroll])
}

// Tries a collar wherever the tightest curl, which is over 30 mm across, could rest on the scroll.
fn takes_collars_all_round(take scroll: Scroll) -> Bool {
  scroll.move(0.0, point(150.0, 400.0))
  for arc in scroll.arcs[1..13] {
    for step in 0..=100 {
      spoke = arc.from.mix(arc.to, F64(step) / 100.0).normalize_or_zero()
      can_rest = scroll.distance_to(arc.at(spoke) + spoke * 18.0) > 17.99
      if can_rest and not has_room_outside(scroll, arc, spoke) { return false }
    }
  }

  true
}

test "a collar has room all round the outside of any form that's accepted, but not of an S116" {
  var form = fixtures.smallest_form(each(Shape.all), 6.0)
  form.size += each(0, 1, 2, 5, 10, 30, 100)
  expect takes_collars_all_round(form.bend(6.0))
  expect not takes_collars_all_round(Form { shape: :s, size: 116 - 5 }.bend(1.0))
}

// A larger scroll can reach in there, though it seldom does. On a C90, there'd be 1.3 mm to spare.
test "a collar has no room between the two curls of the tightest C" {
  (size, has_room) = each((90, false), (95, true))
  var scroll = Form { shape: :c, size }.bend(6.0)
  scroll.move(0.0, point(150.0, 400.0))
  turn = scroll.arcs[10]
  expect has_room_outside(scroll, turn, turn.from.mix(turn.to, 0.85).normalize_or_zero())
    == has_room
}

test "a collar can't hang off the end of a bar" {
  var scroll = Form { shape: :c, size: 1000 }.bend(6.0)
  scroll.move(0.0, point(600.0, 600.0))
  tip = scroll.arcs[13]
  collar = Collar { at: tip.end() + tip.to * 3.0, across: -tip.to, scroll: 0, support: :pair(1) }
  expect not collar.has_room(Frame { width: 2400, height: 1200 }, 6.0, [scroll])
}

test "on a large scroll, a collar has room anywhere but near the ends of the bar" {
  var scroll = Form { shape: each(Shape.all), size: 1000 }.bend(6.0)
  if each(false, true) { scroll = scroll.mirrored() }
  scroll.move(1.0, point(600.0, 600.0))
  face = each(-1.0, 1.0)
  length = scroll.arcs.sum(arc => arc.length())
  var before = 0.0
  for index, arc in scroll.arcs {
    for step in 0..=100 {
      along = arc.length() * F64(step) / 100.0
      spoke = arc.from.rotate(arcs.heading(along / arc.radius))
      at = arc.at(spoke) + spoke * (3.0 * face)
      collar = Collar { at, across: spoke * -face, scroll: 0, support: :pair(1) }
      has_room = collar.has_room(Frame { width: 2400, height: 1200 }, 6.0, [scroll])

      // The collar reaches 4.8 mm along the bar each way.
      done = before + if scroll.runs_clockwise(index) { arc.length() - along } else { along }
      spare = min(done, length - done) - 4.8
      if spare <= 0.0 { expect not has_room }
      if spare >= 6.0 { expect has_room }
    }

    before += arc.length()
  }
}

test "a scroll can't cross a rail or an upright, or press into one" {
  frame = each(
    Frame { width: 600, height: 800, rails: [400], rail_size: 1 },
    Frame { width: 600, height: 800, uprights: [upright(150, 0, 800)], upright_size: 1 },
    Frame { width: 600, height: 800, uprights: [upright(0, 0, 800)], upright_size: 1 },
  )
  expect refusal(Gate.new(frame, 6.0), level_pair(400.0)) == :overlaps
}

test "a scroll may pass over the end of a short upright" {
  frame = Frame { width: 600, height: 800, rails: [200], uprights: [upright(each(0, 150), 0, 200)] }
  expect refusal(Gate.new(frame, 6.0), level_pair(400.0)) is none
}

test "twins share one collar round a middle upright, and a pair of uprights takes two" {
  x = each(0, 100)
  (frame, pair) = beside_upright(x, each(1, 12, 100))
  held = gate_of([pair], frame).collars.filter(collar => collar.support is :member(_))
  expect held.map(collar => collar.support) == frame.members().map(member => Support.member(member))
  expect held.map(collar => (collar.scroll, collar.other_scroll() else -1))
    == if x == 0 { [(0, 1)] } else { [(0, -1), (1, -1)] }
}

test "a middle upright is enough to link both twins to the frame" {
  (frame, _) = beside_upright(0, 12)
  var right = Form { shape: :c, size: 300 }.bend(6.0)
  curl_top = right.arcs[9].end()
  right.move(90.0.to_radians(), point(curl_top.y + 9.05, 400.0))
  fastenings = [-curl_top.x, curl_top.x].map(up => Fastening {
    at: point(6.0, 400.0 + up),
    across: point(1.0, 0.0),
    support: :member(frame.members()[0]),
  })

  expect gate_of([Pair { right, fastenings }], frame).collars.size == 2
}

test "one collar round a middle upright is only one anchor for the twins that share it" {
  between = Collar { ..collar_at(0.0, 400.0), scroll: 2, support: :twin }
  shared = Collar { ..between, support: :member(beside_upright(0, 12).0.members()[0]) }
  expect not has_two_anchors(2, [shared, between]) and has_two_anchors(2, [shared, between, shared])
}

test "a middle upright's thickness doesn't count toward the space between a twin's collars" {
  member = beside_upright(0, 100).0.members()[0]
  shared = Collar { ..collar_at(50.0, 400.0), scroll: 0, support: :member(member) }
  (x, is_separate) = each((-149.0, false), (-150.0, true))
  form = Form { shape: :c, size: 300 }
  expect has_separate_collars(1, form, [shared, collar_at(x, 400.0)]) == is_separate
}

test "a fastening has to be on the member that it names, which has to be the frame's" {
  (frame, pair) = beside_upright(100, 12)
  expect refusal(Gate.new(Frame { ..frame, uprights: [] }, 6.0), pair) == :not_touching
  wrong = each(
    Fastening { ..pair.fastenings[0], support: :member(frame.members()[1]) },
    Fastening { ..pair.fastenings[0], support: :frame },
    Fastening { ..pair.fastenings[0], across: point(-1.0, 0.0) },
  )
  expect refusal(Gate.new(frame, 6.0), Pair { ..pair, fastenings: [wrong, pair.fastenings[1]] })
    == :not_touching
}

test "a collar needs room behind a rail, from the frame and from other members" {
  (space, has_room) = each((3, false), (4, true))
  frame = each(
    Frame { width: 600, height: 410 + space, rails: [400] },
    Frame { width: 600, height: 800, rails: [400, 420 + space] },
  )
  collar = Collar {
    at: point(150.0, 390.0),
    across: point(0.0, -1.0),
    scroll: 0,
    support: :member(frame.members()[0]),
  }

  expect collar.has_room(frame, 6.0, []) == has_room
}

test "a collar can't go round a rail where an upright stands on its other side" {
  (x, has_room) = each((150, false), (160, false), (166, true))
  frame = Frame { width: 600, height: 800, rails: [400], uprights: [upright(x, 400, 800)] }
  collar = Collar {
    at: point(150.0, 390.0),
    across: point(0.0, -1.0),
    scroll: 0,
    support: :member(frame.members()[0]),
  }

  expect collar.has_room(frame, 6.0, []) == has_room
}

test "a collar between scrolls, or on the frame, has no room beside a member" {
  frame = Frame { width: 600, height: 800, rails: [400] }
  (space, has_room) = each((9.5, false), (9.7, true))
  collar = each(collar_at(100.0, 410.0 + space), Collar {
    ..collar_at(-300.0, 390.0 - space),
    support: :frame,
  })

  expect collar.has_room(frame, 6.0, []) == has_room
}

// At 420 the collars are clear of each other, but each one's lip would lie on the other's scroll.
test "a collar needs room in the next panel, whichever came first" {
  (frame, outer) = beside_upright(350, 100)
  (y, has_room) = each((400.0, false), (420.0, false), (430.0, true))
  expected: Refusal? = if has_room { none } else { :no_room_for_collar }
  var inner = level_pair(y)
  inner.fastenings[1].support = outer.fastenings[0].support
  expect refusal(gate_of([outer], frame), inner) == expected
  expect refusal(gate_of([inner], frame), outer) == expected
}

test "a scroll in the next panel is in a collar's way, even if it doesn't touch the member" {
  (space, is_blocking) = each((3, true), (4, false))
  (frame, outer) = beside_upright(350 + space, 100)
  expect is_in_way(level_pair(400.0).right, gate_of([outer], frame).collars[0], 6.0) == is_blocking
}
