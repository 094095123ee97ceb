import random
import ./fixtures { divided, empty_gate, random_form, two_pair_gate }

test "a width is rounded up, unless it's a whole millimetre" {
  survey = Survey.of(empty_gate())
  expect survey.gap_at(0, 1000).width == 100 and survey.gap_at(0, 1001).width == 101
  expect survey.nearest(point(250.01, 400.0)) == Gap { x: 5000, y: 8000, width: 100 }
  expect survey.nearest(each(point(-0.1, 9.0), point(300.1, 9.0), point(9.0, 800.1))) is none
}

test "a collar doesn't close a gap, but a scroll does" {
  survey = Survey.of(two_pair_gate())
  expect survey.nearest(point(3.0, 400.0))?.width == 0
  expect survey.nearest(point(0.0, 400.0))?.width == 1
}

// Scatters scrolls over the right half of a frame. The survey doesn't mind if they cross.
fn scattered(members: Int, edit rng: random.Rng) -> (Survey, List<Scroll>) {
  (width, height) = (rng.between(100, 900), rng.between(100, 900))
  var frame = Frame { width, height, rise: rng.below(2) * rng.below(min(height, width / 2)) }
  if members > 0 { frame = divided(frame, members, edit rng) }
  bar = F64(rng.between(1, 12))
  var survey = Survey.of(Gate.new(frame, bar)), all = List<Scroll>()
  for _ in 0..rng.below(12) {
    var scroll = random_form(180, 400, bar, edit rng).bend(bar)
    scroll.move(rng.float() * 7.0, point(F64(rng.below(width / 2)), F64(rng.below(height))))
    survey.add(scroll)
    all.push(scroll)
  }

  (survey, all)
}

fn random_steps(low: Steps, high: Steps, edit rng: random.Rng) -> Steps {
  Steps(rng.between(Int(low), Int(high)))
}

test "the tiles give the same gap as measuring against every scroll and member" {
  var rng = random.new(each(0..40))
  (survey, all) = scattered(each(0, 2, 6), edit rng)
  members = survey.frame.members()
  half = right_half(survey.frame)
  for _ in 0..5000 {
    (x, y) = (random_steps(0, half.right, edit rng), random_steps(0, half.top, edit rng))
    var clearance = survey.frame.clearance(point_at(x, y))
    for member in members { clearance = min(clearance, member.clearance(point_at(x, y))) }
    for scroll in all {
      clearance = min(clearance, scroll.distance_to(point_at(x, y)) - survey.bar / 2.0)
    }

    expect survey.gap_at(x, y).width == ball_width(clearance)
  }
}

test "no gap in a patch is over its bound" {
  var rng = random.new(each(0..40))
  (survey, _) = scattered(each(0, 2, 6), edit rng)
  half = right_half(survey.frame)
  for _ in 0..2000 {
    size = 1 << rng.below(14)
    (left, bottom) = (random_steps(0, half.right, edit rng), random_steps(0, half.top, edit rng))
    (right, top) = (
      min(left + Steps(rng.below(size)), half.right),
      min(bottom + Steps(rng.below(size)), half.top),
    )
    bound = survey.bound(Patch { left, right, bottom, top })
    for x in [left, random_steps(left, right, edit rng), right] {
      for y in [bottom, random_steps(bottom, top, edit rng), top] {
        expect survey.gap_at(x, y).width <= bound
      }
    }

    if size == 1 { expect bound == survey.gap_at(left, bottom).width }
  }
}

test "a patch in the middle of a long panel is bounded by the panel's breadth" {
  uprights = [fixtures.upright(56, 0, 900)]
  survey = Survey.of(Gate.new(Frame { width: 324, height: 1010, rails: [900], uprights }, 6.0))
  (x, y) = each((0, 9000), (2240, 9000), (1000, 19_200))
  (left, bottom) = (Steps(x), Steps(y))
  expect survey.bound(Patch { left, right: left + 200, bottom, top: bottom + 100 }) == 100
}
