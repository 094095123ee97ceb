// Circular arcs, and the distances between them. All lengths are in millimetres, and y points up.
import vectors { Vec2, vec2 }

pub type Point = Vec2<F64>

pub fn point(x: F64, y: F64) -> Point { vec2(x, y) }

// Returns the unit vector at `angle` radians from the x axis.
pub fn heading(angle: F64) -> Point { point(angle.cos(), angle.sin()) }

pub fn distance(a: Point, b: Point) -> F64 { (a - b).length() }

// Reflects a point in the gate's centre line, which is x = 0.
pub fn mirror(p: Point) -> Point { point(-p.x, p.y) }

// An arc runs counterclockwise between two unit vectors, for less than half a turn.
pub data Arc { centre: Point, radius: F64, from: Point, to: Point }

pub fn Arc.at(self, direction: Point) -> Point { @centre + direction * @radius }
pub fn Arc.start(self) -> Point { @at(@from) }
pub fn Arc.end(self) -> Point { @at(@to) }
pub fn Arc.length(self) -> F64 { @radius * @from.cross(@to).atan2(@from.dot(@to)) }

pub fn Arc.mirrored(self) -> Arc {
  Arc { centre: mirror(@centre), radius: @radius, from: mirror(@to), to: mirror(@from) }
}

// Scales the arc and turns it about the origin, and then shifts it. `turn` is a unit vector.
pub fn Arc.moved(self, scale: F64, turn: Point, shift: Point) -> Arc {
  Arc {
    centre: @centre.rotate(turn) * scale + shift,
    radius: @radius * scale,
    from: @from.rotate(turn),
    to: @to.rotate(turn),
  }
}

// Whether a ray from the centre meets the arc. The slack keeps a ray through the joint of two arcs
// from missing both by rounding.
pub fn Arc.faces(self, direction: Point) -> Bool {
  @from.cross(direction) >= -1e-12 and direction.cross(@to) >= -1e-12
}

// Returns the point of the arc that lies farthest along a unit vector.
pub fn Arc.farthest_along(self, direction: Point) -> Point {
  if @faces(direction) { return @at(direction) }
  if @from.dot(direction) > @to.dot(direction) { @start() } else { @end() }
}

pub fn Arc.distance_to(self, p: Point) -> F64 {
  if @faces(p - @centre) { return (distance(p, @centre) - @radius).abs() }
  min((p - @start()).length_squared(), (p - @end()).length_squared()).sqrt()
}

// A place where a curve comes closest to something else. `on` is on the curve, and `away` is the
// unit vector that leads from the other thing to it.
pub data Approach { on: Point, away: Point, distance: F64 }

// Finds where two arcs come closest while running side by side, as bars have to inside a collar.
pub fn Arc.alongside(self, other: Arc) -> Approach? {
  apart = distance(@centre, other.centre)
  if apart == 0.0 { return none }
  toward = (other.centre - @centre) / apart
  (mine, theirs, away, between) = if apart >= @radius + other.radius {
    (toward, -toward, -toward, apart - @radius - other.radius)
  } else if apart <= other.radius - @radius {
    (-toward, -toward, toward, other.radius - @radius - apart)
  } else if apart <= @radius - other.radius {
    (toward, toward, toward, @radius - other.radius - apart)
  } else {
    return none
  }

  if not (@faces(mine) and other.faces(theirs)) { return none }
  Approach { on: @at(mine), away, distance: between }
}

// A straight edge, with the unit vector that points to its open side.
pub data Edge { through: Point, inward: Point }

pub const centre_line = Edge { through: point(0.0, 0.0), inward: point(1.0, 0.0) }

// This is negative behind the edge.
pub fn Edge.clearance(self, p: Point) -> F64 { (p - @through).dot(@inward) }

// Finds where the arc bulges toward the edge, and runs parallel to it.
pub fn Arc.alongside_edge(self, edge: Edge) -> Approach? {
  if not @faces(-edge.inward) { return none }
  on = @at(-edge.inward)
  Approach { on, away: edge.inward, distance: edge.clearance(on) }
}

fn Arc.crosses(self, other: Arc) -> Bool {
  apart = distance(@centre, other.centre)
  if apart == 0.0 { return false }
  toward = (other.centre - @centre) / apart
  along = (apart * apart + @radius * @radius - other.radius * other.radius) / (2.0 * apart)
  if along.abs() > @radius { return false }
  aside = toward.perpendicular() * (@radius * @radius - along * along).sqrt()
  [toward * along + aside, toward * along - aside].any(
    spoke => @faces(spoke) and other.faces(@centre + spoke - other.centre)
  )
}

// Returns the least distance between any two points of the arcs.
pub fn Arc.distance_to_arc(self, other: Arc) -> F64 {
  if @crosses(other) { return 0.0 }
  if @alongside(other) is some(approach) { return approach.distance }
  min(
    min(@distance_to(other.start()), @distance_to(other.end())),
    min(other.distance_to(@start()), other.distance_to(@end())),
  )
}
