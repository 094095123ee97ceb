// The iron of a rail or an upright, which are the gate's members.
import ./arcs { Edge, Point, point }
import ./units { Millimetres }

// The thickness of a member, as seen from the front of the gate.
pub type Thickness = Millimetres where 1 <= it <= 100

pub type Kind = rail | upright

// A member is the part of this rectangle that's inside the frame. The rest does no harm to a
// measurement, since the frame is nearer than it to any place in the gate.
pub data Member { kind: Kind, left: F64, right: F64, bottom: F64, top: F64 }

pub fn Member.mirrored(self) -> Member {
  claim result.is_middle_upright() == @is_middle_upright()

  Member { ..self, left: -@right, right: -@left }
}

pub fn Member.is_middle_upright(self) -> Bool { @kind is :upright and @left == -@right }

pub fn Member.thickness(self) -> F64 {
  match @kind {
    :rail => @top - @bottom
    :upright => @right - @left
  }
}

// Returns the lower, upper, left and right sides, each of which is open away from the iron.
pub fn Member.edges(self) -> [Edge; 4] {
  [
    Edge { through: point(0.0, @bottom), inward: point(0.0, -1.0) },
    Edge { through: point(0.0, @top), inward: point(0.0, 1.0) },
    Edge { through: point(@left, 0.0), inward: point(-1.0, 0.0) },
    Edge { through: point(@right, 0.0), inward: point(1.0, 0.0) },
  ]
}

// Returns whichever of the two long faces looks toward a point.
pub fn Member.face_toward(self, p: Point) -> Edge {
  [lower, upper, left, right] = @edges()
  (first, second) = match @kind {
    :rail => (lower, upper)
    :upright => (left, right)
  }

  if first.clearance(p) > second.clearance(p) { first } else { second }
}

// Returns the distance from a point to the member's edge, which is negative inside the iron.
pub fn Member.clearance(self, p: Point) -> F64 {
  beyond = point(max(@left - p.x, p.x - @right), max(@bottom - p.y, p.y - @top))
  if beyond.x > 0.0 and beyond.y > 0.0 { beyond.length() } else { max(beyond.x, beyond.y) }
}
