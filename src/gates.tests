import ./arcs { point }
import ./fixtures { backing_pair, empty_gate, gate_of, level_pair, two_pair_gate }
import ./scrolls { Shape }

fn refusal(take gate: Gate, pair: Pair) -> Refusal? { gate.add(pair) }

test "twins share a collar, and other fastenings take one on each side" {
  gate = two_pair_gate()
  expect gate.scrolls.map(scroll => scroll.centre.x) == [150.0, -150.0, 150.0, -150.0]
  expect gate.collars.map(collar => collar.at.x)
    == [0.0, 300.0, -300.0, 0.0, 300.0, -300.0, 150.0, -150.0]
  expect gate.collars.map(collar => (collar.scroll, collar.other else -1))
    == [(0, 1), (0, -1), (1, -1), (2, 3), (2, -1), (3, -1), (2, 0), (3, 1)]
}

test "a scroll can't cross the frame or the centre line" {
  var pair = level_pair(400.0)
  pair.right.move(
    0.0,
    each(point(0.1, 0.0), point(-0.1, 0.0), point(0.0, 390.0), point(0.0, -900.0)),
  )
  expect refusal(empty_gate(), pair) == :out_of_bounds
}

test "scrolls may touch, but neither overlap nor be fastened across a space" {
  gate = gate_of([level_pair(400.0)])
  expect refusal(gate, backing_pair(each(0.001, 0.19))) is none
  expect refusal(gate, backing_pair(-0.001)) == :overlaps
  expect refusal(gate, level_pair(each(400.0, 430.0))) == :overlaps
  expect refusal(gate, backing_pair(0.21)) == :not_touching
}

test "a fastening has to be on the support that it names" {
  var pair = level_pair(400.0)
  (index, support) = each((0, Support.frame), (1, Support.twin), (1, Support.pair(0)))
  pair.fastenings[index].support = support
  expect refusal(empty_gate(), pair) == :not_touching
}

test "a collar that twins share is on the centre line" {
  var pair = level_pair(400.0)
  pair.fastenings[0].at.x = 0.01
  expect refusal(empty_gate(), pair) == :not_touching
}

test "one fastening isn't enough, even if it's given twice" {
  var pair = level_pair(400.0)
  pair.fastenings = List.filled(each(0, 1, 2), pair.fastenings[1])
  expect refusal(empty_gate(), pair) == :no_separate_fastenings
}

test "twins that only hold each other are refused" {
  var right = Form { shape: :c, size: 300 }.bend(6.0)
  curl_top = right.arcs[9].end()
  right.move(90.0.to_radians(), point(curl_top.y + 3.05, 400.0))
  fastenings = [-curl_top.x, curl_top.x].map(up => Fastening {
    at: point(0.0, 400.0 + up),
    across: point(1.0, 0.0),
    support: :twin,
  })

  expect refusal(empty_gate(), Pair { right, fastenings }) == :not_connected
}

test "two collars can't be in one place" {
  var pair = level_pair(400.0)
  pair.fastenings.push(Fastening { ..pair.fastenings[1], at: point(300.0, 401.0) })
  expect refusal(empty_gate(), pair) == :no_room_for_collar
}

// The claims measure room with these same functions, so these tests pin the distances. For a 6 mm
// bar, a collar needs 9.6 mm all round.
fn collar_at(x: F64, y: F64) -> Collar {
  Collar { at: point(x, y), across: point(1.0, 0.0), scroll: 1, other: 2 }
}

test "collars clash if their circles overlap" {
  (apart, clash) = each((19.1, true), (19.3, false))
  expect collars_clash(collar_at(50.0, 50.0), collar_at(50.0, 50.0 + apart), 6.0) == clash
}

test "a collar has no room beside a scroll or a frame that it doesn't hold" {
  frame = Frame { width: 800, height: 800 }
  third = level_pair(400.0).right  // Its left face is at x = 0.05.
  (space, has_room) = each((9.5, false), (9.7, true))
  collar = each(collar_at(0.05 - space, 400.0), collar_at(200.0, space))
  expect collar.has_room(frame, 6.0, [third]) == has_room
}

test "a collar has no room between a curl and its tip, if the S is very tight" {
  (size, has_room) = each((90, false), (102, true))
  var scroll = Form { shape: :s, size }.bend(6.0)
  scroll.move(0.0, point(150.0, 400.0))
  turn = scroll.arcs[each(3, 10)]
  outward = (turn.from + turn.to).normalize_or_zero()
  collar = Collar { at: turn.at(outward) + outward * 3.0, across: -outward, scroll: 0, other: 1 }
  expect collar.has_room(empty_gate().frame, 6.0, [scroll]) == has_room
}

test "a collar can't hang off the end of a bar" {
  var scroll = Form { shape: :c, size: 1000 }.bend(6.0)
  scroll.move(0.0, point(600.0, 600.0))
  tip = scroll.arcs[13]
  collar = Collar { at: tip.end() + tip.to * 3.0, across: -tip.to, scroll: 0, other: 1 }
  expect not collar.has_room(Frame { width: 2400, height: 1200 }, 6.0, [scroll])
}

test "on a large scroll, a collar has room anywhere but near the ends of the bar" {
  var scroll = Form { shape: each(Shape.all), size: 1000 }.bend(6.0)
  if each(false, true) { scroll = scroll.mirrored() }
  scroll.move(1.0, point(600.0, 600.0))
  face = each(-1.0, 1.0)
  length = scroll.arcs.sum(arc => arc.length())
  var before = 0.0
  for index, arc in scroll.arcs {
    for step in 0..=100 {
      along = arc.length() * F64(step) / 100.0
      spoke = arc.from.rotate(arcs.heading(along / arc.radius))
      at = arc.at(spoke) + spoke * (3.0 * face)
      collar = Collar { at, across: spoke * -face, scroll: 0, other: 1 }
      has_room = collar.has_room(Frame { width: 2400, height: 1200 }, 6.0, [scroll])

      // The collar reaches 4.8 mm along the bar each way.
      done = before + if scroll.runs_clockwise(index) { arc.length() - along } else { along }
      spare = min(done, length - done) - 4.8
      if spare <= 0.0 { expect not has_room }
      if spare >= 6.0 { expect has_room }
    }

    before += arc.length()
  }
}
