// Measures the gap at any place in the right half of a gate. The left half has the mirror images.
import ./arcs { Arc, Point, point }
import ./frames { Frame }
import ./gates { Gate }
import ./panels { Panel }
import ./scrolls { Bar, Scroll }
import ./units { Millimetres, Steps, in_steps, steps_per_mm }

// A width that's no more than this over a whole millimetre isn't rounded up. So an error in the
// arithmetic, or in the drawing's last digit, never makes a gap of a ball that's just the limit.
const slack = 0.01

pub fn point_at(x: Steps, y: Steps) -> Point { point(F64(x), F64(y)) / F64(steps_per_mm) }

// The widest ball that passes through the gate with its centre at (x, y). Its width is rounded up.
pub data Gap { x: Steps, y: Steps, width: Millimetres }

pub fn Gap.centre(self) -> Point { point_at(@x, @y) }

// No ball passes at a point that's in the iron or outside the frame, where clearance is negative.
fn ball_width(clearance: F64) -> Millimetres {
  max(2.0 * clearance - slack, 0.0).ceil().to_int() else panic("a clearance is finite")
}

// Returns the width that the gap would have if the scroll were added.
pub fn Gap.width_beside(self, scroll: Scroll, bar: Bar) -> Millimetres {
  if not scroll.is_near(@centre(), (F64(@width) + bar) / 2.0) { return @width }
  min(@width, ball_width(scroll.distance_to(@centre()) - bar / 2.0))
}

// A rectangle of places, which includes those on its sides.
pub data Patch { left: Steps, right: Steps, bottom: Steps, top: Steps }

pub fn Patch.has(self, x: Steps, y: Steps) -> Bool { @left <= x <= @right and @bottom <= y <= @top }

pub spec fn Patch.is_part_of(self, whole: Patch) -> Bool {
  whole.left <= @left <= @right <= whole.right and whole.bottom <= @bottom <= @top <= whole.top
}

pub fn Gap.place(self) -> Patch { Patch { left: @x, right: @x, bottom: @y, top: @y } }

pub fn Patch.middle(self) -> (Steps, Steps) { ((@left + @right) / 2, (@bottom + @top) / 2) }

// No place in the patch is more than this many millimetres from its middle.
pub fn Patch.reach(self) -> F64 {
  (x, y) = @middle()
  point_at(@right - x, @top - y).length()
}

pub fn Patch.span(self) -> Steps { max(@right - @left, @top - @bottom) }

// Cuts the patch across its longer side, or returns none if it's one place.
pub fn Patch.halves(self) -> (Patch, Patch)? {
  proved require 0 <= @left <= @right, 0 <= @bottom <= @top

  // No place is lost.
  claim (result is none) == (@left == @right and @bottom == @top)
  claim if result is some((first, second)) {
    first.is_part_of(self) and second.is_part_of(self) and every gap: Gap {
      if @has(gap.x, gap.y) { first.has(gap.x, gap.y) or second.has(gap.x, gap.y) }
    }
  }

  if @span() == 0 { return none }
  (x, y) = @middle()
  if @span() == @right - @left {
    (Patch { ..self, right: x }, Patch { ..self, left: x + 1 })
  } else {
    (Patch { ..self, top: y }, Patch { ..self, bottom: y + 1 })
  }
}

pub fn right_half(frame: Frame) -> Patch {
  // It reaches from the centre line to the side, and from the bottom to the top.
  claim result.left == 0 and 2 * Int(result.right) == frame.width * steps_per_mm
  claim result.bottom == 0 and Int(result.top) == frame.height * steps_per_mm

  Patch { left: 0, right: in_steps(frame.width) / 2, bottom: 0, top: in_steps(frame.height) }
}

// The half is cut into square tiles of this many steps, so that a place is only measured against
// the iron around it. A small frame is likely to have finer work, and can afford more tiles.
fn Patch.tile_size(self) -> Steps { min(20 + (@right + @top) / 200, 400) }

pub fn Patch.tile_count(self) -> Int { (@right / @tile_size() + 1) * (@top / @tile_size() + 1) }

// Numbers the tiles of the right half, row by row.
pub fn Patch.tile_at(self, x: Steps, y: Steps) -> Int {
  size = @tile_size()
  y / size * (@right / size + 1) + x / size
}

// Visits each tile of the right half that the gap's ball may reach.
pub fn Patch.each_tile_near(self, gap: Gap, visit: fn(Int)) {
  (radius, tile_size) = (in_steps(gap.width) / 2, @tile_size())
  (left, right) = (max(gap.x - radius, 0), min(gap.x + radius, @right))
  for row in max(gap.y - radius, 0) / tile_size..=min(gap.y + radius, @top) / tile_size {
    for tile in @tile_at(left, row * tile_size)..=@tile_at(right, row * tile_size) { visit(tile) }
  }
}

// This is the square root of 2, rounded up so that no rounding can drop an arc that a tile needs.
const diagonal_per_side = 1.42

// `arcs` has every arc that could be the nearest iron to some place in the tile.
data Tile { centre: Point, clearance: F64, arcs: List<Arc> }

pub type Survey { pub readonly frame: Frame, bar: Bar, tiles: List<Tile> }
  claim @tiles.size == right_half(@frame).tile_count()

pub fn Survey.of(gate: Gate) -> Survey {
  claim result.frame == gate.frame

  half = right_half(gate.frame)
  tile_size = half.tile_size()
  columns = half.right / tile_size + 1
  tiles = List.filled_by(half.tile_count(), i => {
    (x, y) = (i % columns * tile_size, i / columns * tile_size)
    centre = point_at(x + tile_size / 2, y + tile_size / 2)
    Tile { centre, clearance: gate.frame.clearance(centre), arcs: [] }
  })

  var survey = Survey { frame: gate.frame, bar: gate.bar, tiles }
  for pair in gate.pairs { survey.add(pair.right) }
  survey
}

// Narrows the gaps around a scroll of the right half. Its twin is never nearer to a place there.
pub fn Survey.add(edit self, scroll: Scroll) {
  half_bar = @bar / 2.0

  // A place is within half a diagonal of its tile's centre. So the iron that's nearest to it is at
  // most a whole diagonal farther from the centre than the centre's own nearest iron.
  tile_diagonal = diagonal_per_side * right_half(@frame).tile_size().in_mm()
  for edit tile in @tiles {
    centre = tile.centre
    if not scroll.is_near(centre, max(tile.clearance, 0.0) + half_bar + tile_diagonal) { continue }
    tile.clearance = min(tile.clearance, scroll.distance_to(centre) - half_bar)
    range = tile.clearance + half_bar + tile_diagonal
    tile.arcs.retain(arc => arc.distance_to(centre) <= range)
    for arc in scroll.arcs {
      if arc.distance_to(centre) <= range { tile.arcs.push(arc) }
    }
  }
}

// Returns the distance from a place in the right half to the nearest iron.
fn Survey.clearance(self, x: Steps, y: Steps) -> F64 {
  p = point_at(x, y)
  var least = @frame.clearance(p)
  if @frame.has_members() {
    Panel.at(@frame, p).each_member(member => { least = min(least, member.clearance(p)) })
  }

  for arc in @tiles[right_half(@frame).tile_at(x, y)].arcs {
    least = min(least, arc.distance_to(p) - @bar / 2.0)
  }

  least
}

pub fn Survey.gap_at(self, x: Steps, y: Steps) -> Gap {
  Gap { x, y, width: ball_width(@clearance(x, y)) }
}

// Returns the gap at the place that's nearest to a point, or none if that's off the right half.
pub fn Survey.nearest(self, p: Point) -> Gap? {
  half = right_half(@frame)
  x = try (p.x * F64(steps_per_mm)).round().to_int(0, Int(half.right))
  y = try (p.y * F64(steps_per_mm)).round().to_int(0, Int(half.top))
  @gap_at(Steps(x), Steps(y))
}

// Returns a width that no gap in the patch is over, which is exact for a patch of one place. A ball
// that moves from the patch's middle gains no more clearance than the distance that it moves.
pub fn Survey.bound(self, patch: Patch) -> Millimetres {
  (x, y) = patch.middle()
  (clearance, reach) = (@clearance(x, y), patch.reach())
  moved = ball_width(clearance + reach)

  // Without these, the middle of a long panel or frame would have to be measured at every step. A
  // patch with no iron in it is all in one panel.
  if @frame.has_members() and clearance > reach {
    return min(moved, ball_width(Panel.at(@frame, point_at(x, y)).breadth(@frame) / 2.0))
  }

  min(moved, min(@frame.width, @frame.height))
}

// Whether a ball is within the bound of every patch that holds its centre. The proofs take it on
// trust that this is so of every ball that passes, since it rests on floating-point geometry.
pub spec fn Survey.bounds(self, ball: Gap) -> Bool {
  right_half(@frame).has(ball.x, ball.y) and every patch: Patch {
    if patch.is_part_of(right_half(@frame)) and patch.has(ball.x, ball.y) {
      ball.width <= @bound(patch)
    }
  }
}

// Whether this is the gap that's measured at a place in the right half.
pub spec fn Survey.measures(self, gap: Gap) -> Bool {
  right_half(@frame).has(gap.x, gap.y) and gap == @gap_at(gap.x, gap.y)
}

pub spec fn Survey.is_sound(self) -> Bool {
  every gap: Gap {
    if @measures(gap) { @bounds(gap) }
  }
}
