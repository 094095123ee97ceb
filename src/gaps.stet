// Samples the gaps in a gate, and marks the ones that are too wide.
import ./arcs { Point, point }
import ./gates { Gate }
import ./scrolls { Bar, Length, Scroll }

// The distance between samples, in millimetres.
pub const spacing = 5

// The widest ball that passes through the gate with its centre at (x, y). The width is rounded up,
// so that rounding never hides a gap.
pub data Gap { x: Int, y: Int, width: Int }

pub fn Gap.centre(self) -> Point { point(F64(@x), F64(@y)) }

// Whether the other gap's centre is inside this one's ball.
pub fn Gap.covers(self, other: Gap) -> Bool {
  claim result == is_under(self, other.x, other.y)

  across = other.x - @x
  up = other.y - @y
  4 * (across * across + up * up) <= @width * @width
}

// No ball passes at a point that's in the iron or outside the frame, where clearance is negative.
fn ball_width(clearance: F64) -> Int {
  (2.0 * max(clearance, 0.0)).ceil().to_int() else panic("a clearance is finite")
}

// The gaps of the right half of a gate, row by row. The left half has their mirror images.
pub type Survey { bar: Bar, columns: Int, pub readonly samples: List<Gap> }
  claim @columns > 0
  claim every i, gap in @samples {
    gap.x == i % @columns * spacing and gap.y == i / @columns * spacing
  }

pub fn Survey.of(gate: Gate) -> Survey {
  claim result.columns == gate.frame.width / 10 + 1
  claim result.samples.size == result.columns * (gate.frame.height / 5 + 1)

  columns = gate.frame.width / 2 / spacing + 1
  rows = gate.frame.height / spacing + 1
  samples = List.filled_by(columns * rows, i => {
    (x, y) = (i % columns * spacing, i / columns * spacing)
    Gap { x, y, width: ball_width(gate.frame.clearance(point(F64(x), F64(y)))) }
  })

  var survey = Survey { bar: gate.bar, columns, samples }
  for pair in gate.pairs { survey.add(pair.right) }
  survey
}

// There's a sample every 5 mm, from the centre line to the side and from the bottom to the top.
pub proof fn no_place_is_skipped(gate: Gate, x: Int, y: Int) {
  require x % 5 == 0, 0 <= 2 * x <= gate.frame.width
  require y % 5 == 0, 0 <= y <= gate.frame.height

  claim if Survey.of(gate) returns survey { survey.samples.any(gap => gap.x == x and gap.y == y) }

  if Survey.of(gate) returns survey {
    spec at = y / 5 * survey.columns + x / 5
    prove survey.samples[at].x == x and survey.samples[at].y == y
  }
}

// Narrows the gaps around a scroll of the right half. Its twin is never nearer to a sample.
pub fn Survey.add(edit self, scroll: Scroll) {
  claim @columns == old @columns and @samples.size == old @samples.size
  claim every i, gap in @samples { gap.width <= (old @samples)[i].width }

  bar = @bar
  for edit gap in @samples { gap.width = gap.width_beside(scroll, bar) }
}

// Returns the width that the gap would have if the scroll were added.
pub fn Gap.width_beside(self, scroll: Scroll, bar: Bar) -> Int {
  if not scroll.is_near(@centre(), (F64(@width) + bar) / 2.0) { return @width }
  min(@width, ball_width(scroll.distance_to(@centre()) - bar / 2.0))
}

// Returns the sample that's nearest to a point, or none if the point is off the right half.
pub fn Survey.nearest(self, p: Point) -> Gap? {
  column = try (p.x / F64(spacing)).round().to_int(0, @columns - 1)
  row = try (p.y / F64(spacing)).round().to_int(0, @samples.size / @columns - 1)
  @samples[row * @columns + column]
}

// Whether (x, y) is inside the mark's ball.
spec fn is_under(mark: Gap, x: Int, y: Int) -> Bool {
  opaque

  4 * ((x - mark.x) * (x - mark.x) + (y - mark.y) * (y - mark.y)) <= mark.width * mark.width
}

// Whether (x, y) is inside a mark that's at least this wide.
spec fn is_marked(marks: [Gap], x: Int, y: Int, width: Int) -> Bool {
  any mark in marks { mark.width >= width and is_under(mark, x, y) }
}

// Returns the marks of both halves, widest first.
pub fn marks_for(gate: Gate, limit: Length) -> List<Gap> {
  // Every sample over the limit is marked on both sides, and every mark is on such a sample.
  claim every gap in Survey.of(gate).samples {
    if gap.width > limit {
      is_marked(result, gap.x, gap.y, gap.width) and is_marked(result, -gap.x, gap.y, gap.width)
    }
  }

  claim every mark in result {
    mark.width > limit
      and Survey.of(gate).samples.any(gap => mark == gap or is_mirror_image(gap, mark))
  }

  with_mirror_images(choose_marks(Survey.of(gate).samples, limit))
}

fn with_mirror_images(rights: [Gap]) -> List<Gap> {
  proved require rights.all(right => right.x >= 0)

  claim every right in rights {
    result.has(right) and result.any(left => is_mirror_image(right, left))
  }

  claim every mark in result {
    rights.any(right => mark == right or is_mirror_image(right, mark))
  }

  var marks = List<Gap>()
  for right in rights {
    marks.push(right)
    if right.x > 0 { marks.push(Gap { ..right, x: -right.x }) }
  }

  marks
}

spec fn is_mirror_image(a: Gap, b: Gap) -> Bool {
  b.x == -a.x and b.y == a.y and b.width == a.width
}

proof fn mirroring_keeps_cover(right: Gap, left: Gap, x: Int, y: Int) {
  about is_mirror_image(right, left), is_under(right, x, y)
  claim if is_mirror_image(right, left) and is_under(right, x, y) { is_under(left, -x, y) }
}

// One opening has many samples, so a sample only gets its own mark if no wider mark covers it.
fn choose_marks(samples: [Gap], limit: Length) -> List<Gap> {
  claim every gap in samples {
    if gap.width > limit { is_marked(result, gap.x, gap.y, gap.width) }
  }

  claim every mark in result { mark.width > limit and samples.has(mark) }

  wide = samples.filter(sample => sample.width > limit).sorted_by(sample => -sample.width)
  var marks = List<Gap>()
  for done, gap in wide {
    invariant every mark in marks { wide[..done].has(mark) }
    invariant every earlier in wide[..done] {
      is_marked(marks, earlier.x, earlier.y, earlier.width)
    }

    if not marks.any(mark => mark.covers(gap)) { marks.push(gap) }
  }

  marks
}
