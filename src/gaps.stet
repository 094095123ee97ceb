// Samples the gaps in a gate, and marks the ones that are too wide.
import ./arcs { Point, point }
import ./gates { Gate }
import ./scrolls { Bar, Length, Scroll }

// The distance between samples, in millimetres.
pub const spacing = 5

// The widest ball that passes through the gate with its centre at (x, y). The width is rounded up,
// so that rounding never hides a gap.
pub data Gap { x: Int, y: Int, width: Int }

pub fn Gap.centre(self) -> Point { point(F64(@x), F64(@y)) }

// Whether the other gap's centre is inside this one's ball.
pub fn Gap.covers(self, other: Gap) -> Bool {
  across = other.x - @x
  up = other.y - @y
  4 * (across * across + up * up) <= @width * @width
}

// No ball passes at a point that's in the iron or outside the frame, where clearance is negative.
fn ball_width(clearance: F64) -> Int {
  (2.0 * max(clearance, 0.0)).ceil().to_int() else panic("a clearance is finite")
}

// The gaps of the right half of a gate, row by row. The left half has their mirror images.
pub type Survey { bar: Bar, columns: Int, pub readonly samples: List<Gap> }

pub fn Survey.of(gate: Gate) -> Survey {
  columns = gate.frame.width / 2 / spacing + 1
  rows = gate.frame.height / spacing + 1
  samples = List.filled_by(columns * rows, i => {
    (x, y) = (i % columns * spacing, i / columns * spacing)
    Gap { x, y, width: ball_width(gate.frame.clearance(point(F64(x), F64(y)))) }
  })

  var survey = Survey { bar: gate.bar, columns, samples }
  for pair in gate.pairs { survey.add(pair.right) }
  survey
}

// Narrows the gaps around a scroll of the right half. Its twin is never nearer to a sample.
pub fn Survey.add(edit self, scroll: Scroll) {
  bar = @bar
  for edit gap in @samples { gap.width = gap.width_beside(scroll, bar) }
}

// Returns the width that the gap would have if the scroll were added.
pub fn Gap.width_beside(self, scroll: Scroll, bar: Bar) -> Int {
  if not scroll.is_near(@centre(), (F64(@width) + bar) / 2.0) { return @width }
  min(@width, ball_width(scroll.distance_to(@centre()) - bar / 2.0))
}

// Returns the sample that's nearest to a point, or none if the point is off the right half.
pub fn Survey.nearest(self, p: Point) -> Gap? {
  column = try (p.x / F64(spacing)).round().to_int(0, @columns - 1)
  row = try (p.y / F64(spacing)).round().to_int(0, @samples.size / @columns - 1)
  @samples[row * @columns + column]
}

// Returns the marks of both halves, widest first.
pub fn marks_for(gate: Gate, limit: Length) -> List<Gap> {
  var marks = List<Gap>()
  for right in choose_marks(Survey.of(gate).samples, limit) {
    marks.push(right)
    if right.x > 0 { marks.push(Gap { ..right, x: -right.x }) }
  }

  marks
}

// One opening has many samples, so a sample only gets its own mark if no wider mark covers it.
fn choose_marks(samples: [Gap], limit: Length) -> List<Gap> {
  claim every gap in samples {
    if gap.width > limit { result.any(mark => mark.covers(gap)) }
  }

  claim every mark in result { mark.width > limit and samples.has(mark) }

  var marks = List<Gap>()
  for gap in samples.filter(sample => sample.width > limit).sorted_by(sample => -sample.width) {
    if not marks.any(mark => mark.covers(gap)) { marks.push(gap) }
  }

  marks
}
