import random
import ./arcs { point }
import ./fixtures
import ./gates { Gate }

// Measures every place, and returns the gaps that are over the limit.
fn all_over(survey: Survey, limit: Length) -> List<Gap> {
  half = surveys.right_half(survey.frame)
  var all = List<Gap>()
  for y in 0..=half.top {
    for x in 0..=half.right {
      gap = survey.gap_at(x, y)
      if gap.width > limit { all.push(gap) }
    }
  }

  all
}

fn is_hidden(gap: Gap, ball: Gap) -> Bool {
  (across, up) = (F64((gap.x - ball.x).abs()) + 0.5, F64((gap.y - ball.y).abs()) + 0.5)
  ball.width >= gap.width and across * across + up * up <= F64(10 * ball.width).powi(2)
}

test "it finds the widest gap that's left, as measuring every place does" {
  var rng = random.new(each(0..12))
  (width, height, limit) = (rng.between(20, 50), rng.between(20, 45), rng.between(1, 12))
  frame = Frame { width, height, rise: rng.below(2) * rng.below(min(height, width / 2)) }
  var survey = Survey.of(Gate.new(frame, 1.0))
  var openings = Openings.of(survey, limit), left = all_over(survey, limit), scrolls = 0
  while openings.widest(survey) is some(found) {
    expect left.has(found) and left.all(gap => gap.width <= found.width)
    expect found.x == 0
      or not left.any(gap => gap.x == 0 and gap.width == found.width)
      or scrolls > 0
    if scrolls < 3 and rng.chance(0.3) {
      var scroll = fixtures.random_form(15, 30, 1.0, edit rng).bend(1.0)
      scroll.move(rng.float() * 7.0, found.centre() + point(2.0, 0.0))
      survey.add(scroll)
      scrolls += 1
      left = left.map(gap => survey.gap_at(gap.x, gap.y)).filter(gap => gap.width > limit)
    } else {
      openings.pass_over(found)
      left.retain(gap => not is_hidden(gap, found))
    }
  }

  expect left.is_empty()
}

test "an empty frame's widest gap is found exactly, even along a ridge" {
  (frame, width) = each(
    (Frame { width: 1000, height: 104 }, 104),
    (Frame { width: 1000, height: 101 }, 101),
    (Frame { width: 101, height: 10_000 }, 101),
    (Frame { width: 206, height: 103, rise: 103 }, 103),
    (Frame { width: 10_000, height: 10_000, rise: 5000 }, 10_000),
  )
  survey = Survey.of(Gate.new(frame, 6.0))
  var under = Openings.of(survey, width - 1), level = Openings.of(survey, width)
  expect under.widest(survey) is some(gap) and gap.width == width and gap.x == 0
  expect level.widest(survey) is none
}
