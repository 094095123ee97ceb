import ./fixtures { empty_gate, two_pair_gate }

test "a gap is marked only if it's over the limit" {
  expect marks_for(empty_gate(), 600) == []
  expect marks_for(empty_gate(), 599) == [Gap { x: 0, y: 300, width: 600 }]
}

// Measures a gap in the 600 by 800 frame against every scroll of both halves.
fn plain_width(all: [Scroll], x: Int, y: Int) -> F64 {
  var clearance = F64(min(300 - x.abs(), min(y, 800 - y)))
  for scroll in all {
    clearance = min(clearance, scroll.distance_to(point(F64(x), F64(y))) - 3.0)
  }

  2.0 * clearance
}

test "every wide sample of either half is under a mark, and each mark has its true width" {
  gate = two_pair_gate()
  all = gate.scrolls
  limit = each(1, 40, 100, 250)
  marks = marks_for(gate, limit)
  for mark in marks {
    expect mark.width > limit and F64(mark.width) == plain_width(all, mark.x, mark.y).ceil()
  }

  for x in -300..=300 by 5 {
    for y in 0..=800 by 5 {
      if plain_width(all, x, y) <= F64(limit) { continue }
      at = point(F64(x), F64(y))
      expect marks.any(mark => arcs.distance(mark.centre(), at) <= F64(mark.width) / 2.0)
    }
  }
}
