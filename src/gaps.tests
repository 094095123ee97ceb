import random
import ./arcs { point }
import ./design { Order }
import ./fixtures { empty_gate, two_pair_gate }
import ./frames { Frame }
import ./scrolls { Form, Scroll }

test "a gap is marked only if it's over the limit" {
  expect marks_for(empty_gate(), 600) == [] and widest_mark(empty_gate(), 600) == 0
  expect marks_for(empty_gate(), 599) is [Gap { x: 0, y, width: 600 }] and 5990 < y < 10_010
}

// Measures a gap in the 600 by 800 frame against every scroll of both halves.
fn plain_width(all: [Scroll], p: Point) -> F64 {
  var clearance = min(300.0 - p.x.abs(), min(p.y, 800.0 - p.y))
  for scroll in all { clearance = min(clearance, scroll.distance_to(p) - 3.0) }
  2.0 * clearance
}

test "every wide ball of either half is under a mark, and each mark has its true width" {
  gate = two_pair_gate()
  all = gate.scrolls
  limit = each(1, 40, 100, 250)
  marks = marks_for(gate, limit)
  expect marks.map(mark => mark.width).max() == widest_mark(gate, limit)
  for mark in marks {
    width = plain_width(all, mark.centre())
    expect width > F64(limit) and F64(mark.width) == (width - 0.01).ceil()
  }

  // The first shift tries places that are measured, and the second those farthest from any.
  (shift, error) = each((0.0, 0.01), (0.025, 0.1))
  for x in -300..=300 by 2 {
    for y in 0..=800 by 2 {
      at = point(F64(x) + shift, F64(y) + shift)
      width = plain_width(all, at) - error
      if width <= F64(limit) { continue }
      expect marks.any(
        mark => F64(mark.width) >= width and distance(mark.centre(), at) <= F64(mark.width) / 2.0
      )
    }
  }
}

// The widest ball passes all along these frames, but only the one in the middle covers the rest.
test "an opening that one mark covers gets one mark" {
  (width, height) = each((104, 200), (200, 104), (168, 240), (101, 199))
  marks = marks_for(Gate.new(Frame { width, height }, 6.0), 100)
  expect marks is [mark] and mark.x == 0 and mark.width == min(width, height)
}

test "an opening that's too long for one mark gets more" {
  expect marks_for(Gate.new(Frame { width: 104, height: 210 }, 6.0), 100).size > 1
}

// Returns the right half of each opening, as its gaps on a grid of half millimetres.
fn flooded(survey: Survey, limit: Length) -> List<List<Gap>> {
  half = surveys.right_half(survey.frame)
  var all = List<List<Gap>>(), dry = Set<(Steps, Steps)>()
  for y in 0..=half.top by 10 {
    for x in 0..=half.right by 10 {
      if survey.gap_at(x, y).width > limit { dry.add((x, y)) }
    }
  }

  for start in dry.keys() {
    var opening = List<Gap>(), next: List<(Steps, Steps)> = [start]
    while next.pop() is some((x, y)) {
      if not dry.has((x, y)) { continue }
      _ = dry.swap_remove((x, y))
      opening.push(survey.gap_at(x, y))
      for i in 0..9 {
        next.push((x + Steps(10) * (i % 3 - 1), y + Steps(10) * (i / 3 - 1)))
      }
    }

    if not opening.is_empty() { all.push(opening) }
  }

  all
}

test "in a real design too, an opening gets one mark if one could cover it with 1 mm to spare" {
  var rng = random.new(1), coverable = 0
  for seed in 0..32 {
    frame = Frame { width: rng.between(150, 230), height: rng.between(400, 900) }
    forms: List<Form> = [Form { shape: :s, size: rng.between(200, 300) }]
    gap_limit = rng.between(50, 140)
    gate = design.design(Order { frame, bar: 6.0, forms, gap_limit, seed, drafts: 1 })
    rights = marks_for(gate, gap_limit).filter(mark => mark.x >= 0)
    for opening in flooded(Survey.of(gate), gap_limit) {
      own = rights.filter(mark => opening.any(gap => distance(gap.centre(), mark.centre()) < 1.0))
      widest = own.first() else continue
      radius = F64(widest.width) / 2.0 - 1.0
      balls = opening.filter(gap => gap.width >= widest.width)
      if balls.any(ball => opening.all(gap => distance(gap.centre(), ball.centre()) <= radius)) {
        expect own.size == 1
        coverable += 1
      }
    }
  }

  expect coverable >= 10
}

test "no ball passes through a rail or an upright, however thin" {
  uprights = [fixtures.upright(0, 0, 101)]
  frame = Frame { width: 201, height: 302, rails: [101], rail_size: 1, uprights, upright_size: 1 }
  expect marks_for(Gate.new(frame, 6.0), 99).map(mark => mark.width) == [201, 100, 100]
}
