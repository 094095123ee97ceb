import ./arcs { Point, distance, point }
import ./fixtures { empty_gate, two_pair_gate }
import ./scrolls { Scroll }

test "a gap is marked only if it's over the limit" {
  expect marks_for(empty_gate(), 600) == []
  expect marks_for(empty_gate(), 599) is [Gap { x: 0, y, width: 600 }] and 5990 < y < 10_010
}

// Measures a gap in the 600 by 800 frame against every scroll of both halves.
fn plain_width(all: [Scroll], p: Point) -> F64 {
  var clearance = min(300.0 - p.x.abs(), min(p.y, 800.0 - p.y))
  for scroll in all { clearance = min(clearance, scroll.distance_to(p) - 3.0) }
  2.0 * clearance
}

test "every wide ball of either half is under a mark, and each mark has its true width" {
  gate = two_pair_gate()
  all = gate.scrolls
  limit = each(1, 40, 100, 250)
  marks = marks_for(gate, limit)
  for mark in marks {
    width = plain_width(all, mark.centre())
    expect width > F64(limit) and F64(mark.width) == (width - 0.01).ceil()
  }

  // The first shift tries places that are measured, and the second those farthest from any.
  (shift, error) = each((0.0, 0.01), (0.025, 0.1))
  for x in -300..=300 by 2 {
    for y in 0..=800 by 2 {
      at = point(F64(x) + shift, F64(y) + shift)
      width = plain_width(all, at) - error
      if width <= F64(limit) { continue }
      expect marks.any(
        mark => F64(mark.width) >= width and distance(mark.centre(), at) <= F64(mark.width) / 2.0
      )
    }
  }
}
