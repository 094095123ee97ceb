// The smith's forms, and the scrolls that come off them. A scroll is the centre line of its bar,
// made of arcs as if it were laid out with compasses.
import ./arcs { Arc, Point, distance, heading, mirror, point }
import ./units { Millimetres }

pub type Length = Millimetres where 1 <= it <= 10_000

// The thickness of the bar, as seen from the front of the gate.
pub type Bar = F64 where 1.0 <= it <= 100.0, "must be from 1 to 100"

// In a scroll of fewer bar thicknesses than its least, a collar would have too little room between
// the turns of a curl. An S has smaller curls than a C of its size.
pub table Shape | letter: Str | least_bars: F64 {
  c             | "C"         | 15.0
  s             | "S"         | 20.0
}

// The size is the scroll's greatest length, over the outside of the bar.
pub data Form { shape: Shape, size: Length }

pub Form is Shown {
  fn text(self) -> Text { "{@shape.letter}{@size}" }
}

pub Form is FromText {
  misfit = "must be C or S and a size from 1 to 10000, such as C300"

  fn read(text: Str) -> Form? {
    shape = try Shape.from_name(text.first_bytes(1).lower_ascii())
    Form { shape, size: try Length.of(try text[1..].parse_digits(10)) }
  }
}

// Returns the size of the smallest scroll of this shape that can be bent from the bar.
pub fn Shape.least_size(self, bar: Bar) -> F64 {
  // A product such as 15 * 16.6 comes out a hair too high, but 249 / 15 rounds just as 16.6 did.
  size = (@least_bars * bar).floor()
  if size / @least_bars >= bar { size } else { size + 1.0 }
}

pub fn Form.can_bend(self, bar: Bar) -> Bool { F64(@size) >= @shape.least_size(bar) }

// The radius and the degrees of each arc, from the middle of a scroll to its tip.
table curl(shape: Shape) -> [(F64, F64); 7] {
  :c => [(3.6, 26.0), (1.2, 64.0), (0.92, 90.0), (0.73, 90.0), (0.56, 90.0), (0.41, 90.0), (0.27, 135.0)]
  :s => [(3.4, 30.0), (1.2, 60.0), (0.92, 90.0), (0.73, 90.0), (0.56, 90.0), (0.41, 90.0), (0.27, 135.0)]
}

// Returns half of a scroll, which leaves the origin along the x axis and curls to the left.
fn half_scroll(shape: Shape) -> List<Arc> {
  var half = List<Arc>(), joint = point(0.0, 0.0), from = point(0.0, -1.0)
  for (radius, degrees) in curl(shape) {
    to = from.rotate(heading(degrees.to_radians()))
    arc = Arc { centre: joint - from * radius, radius, from, to }
    half.push(arc)
    joint = arc.end()
    from = to
  }

  half
}

pub type Scroll {
  pub readonly form: Form,
  pub readonly arcs: List<Arc>,  // in order from one tip to the other
  pub readonly centre: Point,
  pub readonly reach: F64,  // No arc goes farther than this from the centre.
  is_flipped: Bool,
}
  claim @arcs.size > 0

// Returns a scroll that lies along the x axis, and is centred on the origin.
pub fn Form.bend(self, bar: Bar) -> Scroll {
  require @can_bend(bar)

  claim result.form == self

  rough = half_scroll(@shape)
  (centre, end) = match @shape {
    :c => {
      // The second arc ends upright, at the widest point.
      widest = rough[1].end()
      (point(0.0, widest.y), widest)
    }
    :s => (point(0.0, 0.0), rough[2].at(rough[2].centre / rough[2].centre.length()))
  }

  reach = (F64(@size) - bar) / 2.0
  scale = reach / distance(end, centre)
  level = heading(-(end - centre).y.atan2((end - centre).x))
  half = rough.map(arc => arc.moved(scale, level, -centre * scale))
  other_half = half.reversed().map(arc => match @shape {
    :c => arc.mirrored()
    :s => arc.moved(1.0, point(-1.0, 0.0), point(0.0, 0.0))
  })

  Scroll { form: self, arcs: other_half + half, centre: point(0.0, 0.0), reach, is_flipped: false }
}

// Turns the scroll about its centre, and slides it.
pub fn Scroll.move(edit self, angle: F64, slide: Point) {
  turn = heading(angle)
  shift = @centre - @centre.rotate(turn) + slide
  for edit arc in @arcs { arc = arc.moved(1.0, turn, shift) }
  @centre = @centre + slide
}

pub fn Scroll.mirrored(self) -> Scroll {
  Scroll {
    form: @form,
    arcs: @arcs.map(arc => arc.mirrored()),
    centre: mirror(@centre),
    reach: @reach,
    is_flipped: not @is_flipped,
  }
}

// Whether the bar, followed from its first tip, goes through an arc from the arc's end to its
// start.
pub fn Scroll.runs_clockwise(self, index: Int) -> Bool {
  (@form.shape is :s and index < @arcs.size / 2) != @is_flipped
}

// Returns the two places where the bar is cut off.
pub fn Scroll.bar_ends(self) -> [Point; 2] {
  last = @arcs.size - 1
  [
    if @runs_clockwise(0) { @arcs[0].end() } else { @arcs[0].start() },
    if @runs_clockwise(last) { @arcs[last].start() } else { @arcs[last].end() },
  ]
}

// The length of straight bar to cut, to the next whole millimetre.
pub fn Scroll.bar_length(self) -> Millimetres {
  @arcs.sum(arc => arc.length()).ceil().to_int() else panic("a scroll has a finite length")
}

// A quick test, which is false only if all of the scroll is more than `range` from the point.
pub fn Scroll.is_near(self, p: Point, range: F64) -> Bool {
  (p - @centre).length_squared() <= (@reach + range) * (@reach + range)
}

pub fn Scroll.distance_to(self, p: Point) -> F64 {
  var least = F64.infinity()
  for arc in @arcs { least = min(least, arc.distance_to(p)) }
  least
}

pub fn Scroll.overlaps(self, other: Scroll, bar: Bar) -> Bool {
  @is_near(other.centre, other.reach + bar)
    and @arcs.any(mine => other.arcs.any(theirs => mine.distance_to_arc(theirs) < bar))
}
