// The inside of the gate's frame. The origin is the middle of its bottom edge.
import ./arcs { Approach, Arc, Edge, Point, distance, point }
import ./scrolls { Length }

// The top `rise` of the height is a circular arch. With no rise, the frame is a rectangle.
pub data Frame { width: Length, height: Length, rise: Int = 0 }
  where 0 <= rise <= height, rise <= width / 2

pub data Arch { centre: Point, radius: F64 }

pub fn Frame.half_width(self) -> F64 { F64(@width) / 2.0 }

pub fn Frame.arch(self) -> Arch? {
  if @rise == 0 { return none }
  rise = F64(@rise)
  radius = (@half_width() * @half_width() + rise * rise) / (2.0 * rise)
  Arch { centre: point(0.0, F64(@height) - radius), radius }
}

fn Frame.edges(self) -> [Edge; 4] {
  [
    Edge { through: point(0.0, 0.0), inward: point(0.0, 1.0) },
    Edge { through: point(0.0, F64(@height)), inward: point(0.0, -1.0) },
    Edge { through: point(-@half_width(), 0.0), inward: point(1.0, 0.0) },
    Edge { through: point(@half_width(), 0.0), inward: point(-1.0, 0.0) },
  ]
}

// Returns the distance from a point to the frame, or a negative number if it's outside.
pub fn Frame.clearance(self, p: Point) -> F64 {
  var least = F64.infinity()
  for edge in @edges() { least = min(least, edge.clearance(p)) }
  if @arch() is some(arch) and p.y >= arch.centre.y {
    least = min(least, arch.radius - distance(p, arch.centre))
  }

  least
}

// Visits each place where the arc bulges toward the frame, and runs parallel to it.
pub fn Frame.each_approach(self, arc: Arc, visit: fn(Approach)) {
  for edge in @edges() {
    if arc.alongside_edge(edge) is some(approach) { visit(approach) }
  }

  arch = @arch() else return
  outward = (arc.centre - arch.centre).normalize() else return
  if outward.y >= 0.0 and arc.faces(outward) {
    on = arc.at(outward)
    visit(Approach { on, away: -outward, distance: arch.radius - distance(on, arch.centre) })
  }
}

// Whether all of the arc is inside the frame by at least `margin`.
pub fn Frame.contains(self, arc: Arc, margin: F64) -> Bool {
  var least = min(@clearance(arc.start()), @clearance(arc.end()))
  @each_approach(arc, approach => { least = min(least, approach.distance) })
  least >= margin
}
