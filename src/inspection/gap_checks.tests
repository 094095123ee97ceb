// Rolls a ball over a drawing, to check the gaps and their marks.
import vectors { vec2 }
import /src/end_to_end/jobs { Job }
import ./svg_reader { Dot, Picture, apart }
import ./tracing { Strip, Tracing, is_pale }

// Returns the centre and the radius of each mark.
pub fn read_marks(picture: Picture) -> List<(Dot, F64)> {
  var marks = List<(Dot, F64)>()
  for index, element in picture.elements {
    if element.get("class") == "gap" { marks.push(read_mark(picture, index)) }
  }

  marks
}

// A mark can be seen, and has its diameter written in it, unless its mirror image has that.
fn read_mark(picture: Picture, index: Int) -> (Dot, F64) {
  (ball, label) = (picture.elements[index], picture.elements[index + 1])
  (centre, radius) = (vec2(ball.number("cx"), ball.number("cy")), ball.number("r"))
  expect not is_pale(ball.get("stroke")) and ball.number("stroke-width") > 0.0
  expect not is_pale(label.get("fill")) and ball.number("fill-opacity") > 0.1
  expect vec2(label.number("x"), label.number("y")) == centre
  expect label.text == "{2.0 * radius}" or label.text == "" and -radius / 2.0 < centre.x < 0.0
  (centre, radius)
}

// The diameter of the ball that passes at a point, given the dots that could be nearest to it.
fn Job.ball_at(self, p: Dot, dots: [Dot], strips: [Strip]) -> F64 {
  var least = F64.infinity()
  for dot in dots { least = min(least, (dot - p).length_squared()) }
  var radius = min(@inside_by(p), least.sqrt() - @bar / 2.0)
  for strip in strips { radius = min(radius, strip.distance_to(p)) }
  2.0 * radius
}

// Rolls a ball over a square that reaches `half` each way. It looks at each quarter in turn, until
// no ball there could be too wide for the limit or for its mark, or the square is a speck.
fn expect_square_marked(
  job: Job,
  strips: [Strip],
  middle: Dot,
  half: F64,
  dots: [Dot],
  marks: [(Dot, F64)],
) {
  (ball, range) = (job.ball_at(middle, dots, strips), 1.415 * half)
  if is_allowed(job, middle, range, ball + 2.0 * range, marks) { return }
  expect is_allowed(job, middle, 0.0, ball, marks)
  if half < 0.005 { return }

  near = dots.filter(dot => apart(dot, middle) <= (ball + job.bar) / 2.0 + 2.0 * range)
  over = marks.filter(((centre, radius)) => apart(centre, middle) <= radius + range)
  for corner in [vec2(-1.0, -1.0), vec2(-1.0, 1.0), vec2(1.0, -1.0), vec2(1.0, 1.0)] {
    expect_square_marked(job, strips, middle + corner * (half / 2.0), half / 2.0, near, over)
  }
}

// Whether a ball of this width may pass anywhere within `range` of a point. The measure may be out
// by 0.1 mm.
fn is_allowed(job: Job, p: Dot, range: F64, ball: F64, marks: [(Dot, F64)]) -> Bool {
  ball <= F64(job.gap) + 0.1
    or marks.any(
      ((centre, radius)) => ball <= 2.0 * radius + 0.1 and apart(centre, p) + range <= radius
    )
}

pub fn expect_gaps_marked(gate: Tracing, marks: [(Dot, F64)]) {
  Tracing { job, irons, strips, .. } = gate
  dots = irons.flat_map(iron => iron.dots)
  for i, (centre, radius) in marks {
    // A mark is a ball over the limit, with its diameter rounded up to a whole millimetre.
    ball = job.ball_at(centre, dots, strips)
    expect ball > F64(job.gap) and radius * 2.0 == (radius * 2.0).round()
    expect 2.0 * radius - 1.0 < ball <= 2.0 * radius + 0.1
    image = centre * vec2(-1.0, 1.0)
    expect marks.count(mark => mark == (image, radius)) == 1

    // It isn't heaped on one that covers it already.
    for j, (other, other_radius) in marks {
      if j != i and other != image and other_radius >= radius {
        expect apart(centre, other) > other_radius - 0.1
      }
    }
  }

  half = F64(max(job.width, job.height)) / 2.0
  expect_square_marked(job, strips, vec2(0.0, -half), half, dots, marks)
}
