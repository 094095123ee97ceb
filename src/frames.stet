// The inside of the gate's frame. The origin is the middle of its bottom edge.
import ./arcs { Approach, Arc, Edge, Point, distance, point }
import ./members { Member, Thickness }
import ./scrolls { Length }
import ./units { HalfMm, Millimetres, half_of, in_half_mm }

// A distance from the centre line or from the bottom.
pub type Position = Millimetres where 0 <= it <= 10_000

pub fn position(digits: Str) -> Position? { Position.of(try digits.parse_digits(10)) }

// A pair of uprights, or a single one if x is 0. `low` is 0 or a rail's height, and `high` is a
// rail's or the frame's.
pub data Upright { x: Position, low: Position, high: Position }

pub Upright is Shown {
  fn text(self) -> Text { "{@x}:{@low}-{@high}" }
}

// The top `rise` of the height is a circular arch. With no rise, the frame is a rectangle.
pub data Frame {
  width: Length,
  height: Length,
  rise: Millimetres = 0,
  rails: List<Position> = [],
  rail_size: Thickness = 20,
  uprights: List<Upright> = [],
  upright_size: Thickness = 12,
}
  where 0 <= rise <= height,
    rise <= width / 2,
    every i in 1..rails.size { rails[i - 1] <= rails[i] },
    every i in 1..uprights.size { uprights[i - 1].x <= uprights[i].x }

pub data Arch { centre: Point, radius: F64 }

pub fn Frame.half_width(self) -> F64 { F64(@width) / 2.0 }

pub fn Frame.arch(self) -> Arch? {
  if @rise == 0 { return none }
  rise = F64(@rise)
  radius = (@half_width() * @half_width() + rise * rise) / (2.0 * rise)
  Arch { centre: point(0.0, F64(@height) - radius), radius }
}

// Returns the height of the top or the arch, at a place between the sides.
pub fn Frame.height_at(self, x: F64) -> F64 {
  arch = @arch() else return F64(@height)
  arch.centre.y + (arch.radius * arch.radius - x * x).sqrt()
}

// Returns the distance from the centre line to a side or the arch, at a height within the frame.
pub fn Frame.half_width_at(self, y: F64) -> F64 {
  depth = F64(@height) - y
  if @arch() is some(arch) and depth < F64(@rise) {
    return (depth * (2.0 * arch.radius - depth)).sqrt()
  }

  @half_width()
}

fn Frame.edges(self) -> [Edge; 4] {
  [
    Edge { through: point(0.0, 0.0), inward: point(0.0, 1.0) },
    Edge { through: point(0.0, F64(@height)), inward: point(0.0, -1.0) },
    Edge { through: point(-@half_width(), 0.0), inward: point(1.0, 0.0) },
    Edge { through: point(@half_width(), 0.0), inward: point(-1.0, 0.0) },
  ]
}

// Returns the distance from a point to the frame, or a negative number if it's outside. Rails and
// uprights don't count.
pub fn Frame.clearance(self, p: Point) -> F64 {
  var least = F64.infinity()
  for edge in @edges() { least = min(least, edge.clearance(p)) }
  if @arch() is some(arch) and p.y >= arch.centre.y {
    least = min(least, arch.radius - distance(p, arch.centre))
  }

  least
}

// Visits each place where the arc bulges toward the frame, and runs parallel to it.
pub fn Frame.each_approach(self, arc: Arc, visit: fn(Approach)) {
  for edge in @edges() {
    if arc.alongside_edge(edge) is some(approach) { visit(approach) }
  }

  arch = @arch() else return
  outward = (arc.centre - arch.centre).normalize() else return
  if outward.y >= 0.0 and arc.faces(outward) {
    on = arc.at(outward)
    visit(Approach { on, away: -outward, distance: arch.radius - distance(on, arch.centre) })
  }
}

// Whether all of the arc is inside the frame by at least `margin`.
pub fn Frame.contains(self, arc: Arc, margin: F64) -> Bool {
  var least = min(@clearance(arc.start()), @clearance(arc.end()))
  @each_approach(arc, approach => { least = min(least, approach.distance) })
  least >= margin
}

pub fn Frame.has_members(self) -> Bool { not (@rails.is_empty() and @uprights.is_empty()) }

pub type Side = inside | on_edge | outside

// Says which side of the frame's sides and top a point is on. No rounding can tip the answer.
pub fn Frame.side_of(self, x: HalfMm, y: HalfMm) -> Side {
  // These all count half millimetres, as plain numbers that can be multiplied.
  (side, rise) = (Int(half_of(@width)), Int(in_half_mm(@rise)))
  (across, depth) = (Int(x).abs(), Int(in_half_mm(@height) - y))
  spare = if 0 <= depth < rise {
    depth * (side * side + rise * rise) - rise * (across * across + depth * depth)
  } else {
    min(side - across, depth)
  }

  if spare > 0 { :inside } else if spare == 0 { :on_edge } else { :outside }
}

// Returns the heights of an upright's ends, before any arch cuts it.
pub fn Frame.ends_of(self, upright: Upright) -> (HalfMm, HalfMm) {
  (low, high) = (in_half_mm(upright.low), in_half_mm(upright.high))
  (
    if upright.low == 0 { low } else { low + half_of(@rail_size) },
    if upright.high == @height { high } else { high - half_of(@rail_size) },
  )
}

pub fn Frame.rail_member(self, y: Position) -> Member {
  (side, half) = (@half_width(), F64(@rail_size) / 2.0)
  Member { kind: :rail, left: -side, right: side, bottom: F64(y) - half, top: F64(y) + half }
}

// Of a pair of uprights, this returns the right one.
pub fn Frame.upright_member(self, upright: Upright) -> Member {
  (x, half) = (F64(upright.x), F64(@upright_size) / 2.0)
  (bottom, top) = @ends_of(upright)
  Member {
    kind: :upright,
    left: x - half,
    right: x + half,
    bottom: bottom.in_mm(),
    top: top.in_mm(),
  }
}

// Returns the rails, and the uprights of both halves.
pub fn Frame.members(self) -> List<Member> {
  var all = @rails.map(y => @rail_member(y))
  for upright in @uprights {
    all.push(@upright_member(upright))
    if upright.x > 0 { all.push(@upright_member(upright).mirrored()) }
  }

  all
}
