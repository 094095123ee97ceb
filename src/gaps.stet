// Samples the gaps in a gate, and marks the ones that are too wide.
import ./arcs { Point, point }
import ./gates { Gate }
import ./scrolls { Bar, Length, Scroll }

// The distance between samples, in millimetres.
pub const spacing = 5

// The widest ball that passes through the gate with its centre at (x, y). The width is rounded up,
// so that rounding never hides a gap.
pub data Gap { x: Int, y: Int, width: Int }

pub fn Gap.centre(self) -> Point { point(F64(@x), F64(@y)) }

// Whether the other gap's centre is inside this one's ball.
pub fn Gap.covers(self, other: Gap) -> Bool {
  across = other.x - @x
  up = other.y - @y
  4 * (across * across + up * up) <= @width * @width
}

// No ball passes at a point that's in the iron or outside the frame, where clearance is negative.
fn ball_width(clearance: F64) -> Int {
  (2.0 * max(clearance, 0.0)).ceil().to_int() else panic("a clearance is finite")
}

// The gaps of the right half of a gate, row by row. The left half has their mirror images.
pub type Survey { bar: Bar, columns: Int, rows: Int, widths: List<Int> }

fn sample_point(column: Int, row: Int) -> Point { point(F64(column * spacing), F64(row * spacing)) }

pub fn Survey.of(gate: Gate) -> Survey {
  columns = gate.frame.width / 2 / spacing + 1
  rows = gate.frame.height / spacing + 1
  widths = List.filled_by(
    columns * rows,
    i => ball_width(gate.frame.clearance(sample_point(i % columns, i / columns))),
  )

  var survey = Survey { bar: gate.bar, columns, rows, widths }
  for pair in gate.pairs { survey.add(pair.right) }
  survey
}

// Narrows the gaps around a scroll of the right half. Its twin is never nearer to a sample.
pub fn Survey.add(edit self, scroll: Scroll) {
  for row in 0..@rows {
    for column in 0..@columns {
      @widths[row * @columns + column] = @width_beside(@gap(column, row), scroll)
    }
  }
}

fn Survey.gap(self, column: Int, row: Int) -> Gap {
  Gap { x: column * spacing, y: row * spacing, width: @widths[row * @columns + column] }
}

// Returns the width that a gap would have if the scroll were added.
pub fn Survey.width_beside(self, gap: Gap, scroll: Scroll) -> Int {
  if not scroll.is_near(gap.centre(), (F64(gap.width) + @bar) / 2.0) { return gap.width }
  min(gap.width, ball_width(scroll.distance_to(gap.centre()) - @bar / 2.0))
}

// Returns the samples of both halves that are over the limit.
fn Survey.wider_than(self, limit: Length) -> List<Gap> {
  var wide = List<Gap>()
  for row in 0..@rows {
    for column in 0..@columns {
      gap = @gap(column, row)
      if gap.width <= limit { continue }
      wide.push(gap)
      if column > 0 { wide.push(Gap { ..gap, x: -gap.x }) }
    }
  }

  wide
}

// Returns the marks for a gate's gaps that are over the limit, widest first.
pub fn marks_for(gate: Gate, limit: Length) -> List<Gap> {
  choose_marks(Survey.of(gate).wider_than(limit).sorted_by(gap => -gap.width))
}

// One opening has many samples, so a gap only gets its own mark if no earlier mark covers it.
fn choose_marks(gaps: [Gap]) -> List<Gap> {
  claim every gap in gaps { result.any(mark => mark.covers(gap)) }
  claim every mark in result { gaps.has(mark) }

  var marks = List<Gap>()
  for gap in gaps {
    if not marks.any(mark => mark.covers(gap)) { marks.push(gap) }
  }

  marks
}
