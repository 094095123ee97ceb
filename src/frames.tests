import random
import ./fixtures { upright }

test "clearance is the distance to the nearest side" {
  frame = Frame { width: 600, height: 1000 }
  expect frame.clearance(each(point(290.0, 500.0), point(-290.0, 50.0), point(0.0, 990.0))) == 10.0
  expect frame.clearance(point(0.0, -1.0)) < 0.0
}

test "an arch springs from the sides, and cuts off the corners" {
  frame = Frame { width: 600, height: 1000, rise: each(20, 100, 300) }
  spring = F64(1000 - frame.rise)
  expect frame.clearance(each(point(300.0, spring), point(0.0, 1000.0))).abs() < 1e-9
  expect frame.clearance(point(295.0, 995.0)) < 0.0
  expect frame.clearance(point(295.0, 10.0)) == 5.0
}

test "an arc is inside just if all of its dots are" {
  frame = Frame { width: 600, height: 300, rise: each(0, 100, 299, 300) }
  var rng = random.new(3)
  for _ in 0..5000 {
    angle = rng.float() * 7.0
    arc = Arc {
      centre: point(rng.float() * 600.0 - 300.0, rng.float() * 300.0),
      radius: 1.0 + rng.float() * 200.0,
      from: arcs.heading(angle),
      to: arcs.heading(angle + 2.0),
    }

    var least = F64.infinity()
    for i in 0..=200 {
      least = min(least, frame.clearance(arc.at(arcs.heading(angle + F64(i) / 100.0))))
    }

    if least > 0.01 { expect frame.contains(arc, least - 0.01) }
    expect not frame.contains(arc, max(least + 0.01, 0.0))
  }
}

test "the exact side of a point agrees with its clearance" {
  frame = Frame { width: 100, height: 50, rise: each(0, 1, 20, 50) }
  for x in -110..=110 {
    for y in 1..=110 {
      clearance = frame.clearance(point(F64(x), F64(y)) / 2.0)
      side: Side = if clearance > 1e-9 {
        :inside
      } else if clearance < -1e-9 {
        :outside
      } else {
        :on_edge
      }

      expect frame.side_of(HalfMm(x), HalfMm(y)) == side
    }
  }
}

test "uprights come in pairs but for a middle one, and stop at the near faces of their rails" {
  uprights: List<Upright> = [upright(0, 410, 520), upright(56, 0, 410)]
  frame = Frame { width: 324, height: 520, rails: [410], rail_size: 19, uprights }
  expect frame.members() == [
    Member { kind: :rail, left: -162.0, right: 162.0, bottom: 400.5, top: 419.5 },
    Member { kind: :upright, left: -6.0, right: 6.0, bottom: 419.5, top: 520.0 },
    Member { kind: :upright, left: 50.0, right: 62.0, bottom: 0.0, top: 400.5 },
    Member { kind: :upright, left: -62.0, right: -50.0, bottom: 0.0, top: 400.5 },
  ]
}
