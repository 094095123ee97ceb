// The claims measure room with these same functions, so these tests pin the distances. For a 6 mm
// bar, a collar needs 9.6 mm all round.
import ./arcs { point }
import ./fixtures { beside_upright, collar_at, empty_gate, gate_of, level_pair, upright }
import ./scrolls { Form, Shape }

expect collar_radius(1.0) == 1.6

test "collars clash if their circles overlap" {
  (apart, clash) = each((19.1, true), (19.3, false))
  expect collars_clash(collar_at(50.0, 50.0), collar_at(50.0, 50.0 + apart), 6.0) == clash
}

test "a collar has no room beside a scroll or a frame that it doesn't hold" {
  frame = Frame { width: 800, height: 800 }
  third = level_pair(400.0).right  // Its left face is at x = 0.05.
  (space, fits) = each((9.5, false), (9.7, true))
  collar = each(collar_at(0.05 - space, 400.0), collar_at(200.0, space))
  expect has_room(collar, frame, 6.0, [third]) == fits
}

test "a collar has no room between a curl and its tip, if the S is very tight" {
  (size, fits) = each((90, false), (102, false), (120, true))

  // A bar that's 5 mm thinner gives the same curve as a 6 mm bar would, if that were accepted.
  var scroll = Form { shape: :s, size: size - 5 }.bend(1.0)
  scroll.move(0.0, point(150.0, 400.0))
  turn = scroll.arcs[each(3, 10)]
  outward = (turn.from + turn.to).normalize_or_zero()
  expect has_room_outside(scroll, turn, outward) == fits
}

// Whether a collar has room on the outer face of one of the scroll's arcs.
fn has_room_outside(scroll: Scroll, arc: arcs.Arc, spoke: Point) -> Bool {
  collar = Collar { at: arc.at(spoke) + spoke * 3.0, across: -spoke, scroll: 0, support: :pair(1) }
  has_room(collar, empty_gate().frame, 6.0, [scroll])
}

// Tries a collar wherever the tightest curl, which is over 30 mm across, could rest on the scroll.
fn takes_collars_all_round(take scroll: Scroll) -> Bool {
  scroll.move(0.0, point(150.0, 400.0))
  for arc in scroll.arcs[1..13] {
    for step in 0..=100 {
      spoke = arc.from.mix(arc.to, F64(step) / 100.0).normalize_or_zero()
      can_rest = scroll.distance_to(arc.at(spoke) + spoke * 18.0) > 17.99
      if can_rest and not has_room_outside(scroll, arc, spoke) { return false }
    }
  }

  true
}

test "a collar has room all round the outside of any form that's accepted, but not of an S116" {
  var form = fixtures.smallest_form(each(Shape.all), 6.0)
  form.size += each(0, 1, 2, 5, 10, 30, 100)
  expect takes_collars_all_round(form.bend(6.0))
  expect not takes_collars_all_round(Form { shape: :s, size: 116 - 5 }.bend(1.0))
}

// A larger scroll can reach in there, though it seldom does. On a C90, there'd be 1.3 mm to spare.
test "a collar has no room between the two curls of the tightest C" {
  (size, fits) = each((90, false), (95, true))
  var scroll = Form { shape: :c, size }.bend(6.0)
  scroll.move(0.0, point(150.0, 400.0))
  turn = scroll.arcs[10]
  expect has_room_outside(scroll, turn, turn.from.mix(turn.to, 0.85).normalize_or_zero()) == fits
}

test "a collar can't hang off the end of a bar" {
  var scroll = Form { shape: :c, size: 1000 }.bend(6.0)
  scroll.move(0.0, point(600.0, 600.0))
  tip = scroll.arcs[13]
  collar = Collar { at: tip.end() + tip.to * 3.0, across: -tip.to, scroll: 0, support: :pair(1) }
  expect not has_room(collar, Frame { width: 2400, height: 1200 }, 6.0, [scroll])
}

test "on a large scroll, a collar has room anywhere but near the ends of the bar" {
  var scroll = Form { shape: each(Shape.all), size: 1000 }.bend(6.0)
  if each(false, true) { scroll = scroll.mirrored() }
  scroll.move(1.0, point(600.0, 600.0))
  face = each(-1.0, 1.0)
  length = scroll.arcs.sum(arc => arc.length())
  var before = 0.0
  for index, arc in scroll.arcs {
    for step in 0..=100 {
      along = arc.length() * F64(step) / 100.0
      spoke = arc.from.rotate(arcs.heading(along / arc.radius))
      at = arc.at(spoke) + spoke * (3.0 * face)
      collar = Collar { at, across: spoke * -face, scroll: 0, support: :pair(1) }
      fits = has_room(collar, Frame { width: 2400, height: 1200 }, 6.0, [scroll])

      // The collar reaches 4.8 mm along the bar each way.
      done = before + if scroll.runs_clockwise(index) { arc.length() - along } else { along }
      spare = min(done, length - done) - 4.8
      if spare <= 0.0 { expect not fits }
      if spare >= 6.0 { expect fits }
    }

    before += arc.length()
  }
}

// Whether a collar has room where a scroll touches the underside of the rail at 400.
fn has_room_under_rail(frame: Frame) -> Bool {
  collar = collar_at(150.0, 390.0, 0, :member(frame.rail_member(400)))
  has_room(Collar { ..collar, across: point(0.0, -1.0) }, frame, 6.0, [])
}

test "a collar needs room behind a rail, from the frame and from other members" {
  (space, fits) = each((3, false), (4, true))
  frame = each(
    Frame { width: 600, height: 410 + space, rails: [400] },
    Frame { width: 600, height: 800, rails: [400, 420 + space] },
  )
  expect has_room_under_rail(frame) == fits
}

test "a collar can't go round a rail where an upright stands on its other side" {
  (x, fits) = each((150, false), (160, false), (166, true))
  frame = Frame { width: 600, height: 800, rails: [400], uprights: [upright(x, 400, 800)] }
  expect has_room_under_rail(frame) == fits
}

test "a collar between scrolls, or on the frame, has no room beside a member" {
  frame = Frame { width: 600, height: 800, rails: [400] }
  (space, fits) = each((9.5, false), (9.7, true))
  collar = each(collar_at(100.0, 410.0 + space), collar_at(-300.0, 390.0 - space, 1, :frame))
  expect has_room(collar, frame, 6.0, []) == fits
}

test "a scroll in the next panel is in a collar's way, even if it doesn't touch the member" {
  (space, is_blocking) = each((3, true), (4, false))
  (frame, outer) = beside_upright(350 + space, 100)
  expect is_in_way(level_pair(400.0).right, gate_of([outer], frame).collars[0], 6.0) == is_blocking
}
