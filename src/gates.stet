// A gate, and the rules that it keeps. The search only proposes pairs, and `Gate.add` decides.
import ./arcs { Point, centre_line, distance, mirror }
import ./frames { Frame }
import ./scrolls { Bar, Form, Scroll }

// A collar's middle is this close to the face of each bar that it holds, in millimetres.
pub const touch_tolerance = 0.1

// What a scroll is fastened to. Its twin is its own mirror image.
pub type Support = frame | twin | pair(Size)

// `at` is where the iron touches, and `across` is the unit vector from the support to the scroll.
pub data Fastening { at: Point, across: Point, support: Support }

// Only the right scroll and its fastenings are kept. The left one is their mirror image.
pub data Pair { right: Scroll, fastenings: List<Fastening> }

pub type Refusal =
  | out_of_bounds
  | overlaps
  | not_touching
  | no_separate_fastenings
  | not_connected
  | no_room_for_collar

pub type Gate { pub readonly frame: Frame, pub readonly bar: Bar, pub readonly pairs: List<Pair> }
  // No scroll overlaps the frame, the other half of the gate or another scroll.
  claim every pair in @pairs { is_in_bounds(pair.right, @frame, @bar) }
  claim every i, pair in @pairs {
    every j in 0..i { not pair.right.overlaps(@pairs[j].right, @bar) }
  }
  // Each scroll has two separate fastenings, and the iron touches at every fastening.
  claim every pair in @pairs { pair.has_separate_fastenings() }
  claim every pair in @pairs {
    every fastening in pair.fastenings { touches(fastening, pair.right, @frame, @bar, @pairs) }
  }
  // Each scroll hangs on the frame, or on a scroll that was there before it.
  claim every i, pair in @pairs { pair.fastenings.any(fastening => fastening.is_anchor_for(i)) }

pub fn Gate.new(frame: Frame, bar: Bar) -> Gate { Gate { frame, bar, pairs: [] } }

// Whether the scroll's iron stays inside the right half of the frame.
fn is_in_bounds(scroll: Scroll, frame: Frame, bar: Bar) -> Bool {
  scroll.arcs.all(
    arc => frame.contains(arc, bar / 2.0)
      and centre_line.clearance(arc.farthest_along(-centre_line.inward)) >= bar / 2.0
  )
}

fn is_on_face(at: Point, scroll: Scroll, bar: Bar) -> Bool {
  (scroll.distance_to(at) - bar / 2.0).abs() <= touch_tolerance
}

fn touches(fastening: Fastening, scroll: Scroll, frame: Frame, bar: Bar, pairs: [Pair]) -> Bool {
  is_on_face(fastening.at, scroll, bar) and match fastening.support {
    :frame => frame.clearance(fastening.at).abs() <= touch_tolerance
    :twin => fastening.at.x == 0.0
    :pair(index) => index < pairs.size and is_on_face(fastening.at, pairs[index].right, bar)
  }
}

// Two collars that are closer than this act as one hinge.
pub fn least_separation(form: Form) -> F64 { F64(form.size) / 3.0 }

fn Pair.has_separate_fastenings(self) -> Bool {
  separation = least_separation(@right.form)
  for i, fastening in @fastenings {
    if @fastenings[..i].any(other => distance(fastening.at, other.at) >= separation) { return true }
  }

  false
}

// Whether this fastens the pair at `index` to the frame or to an earlier pair.
fn Fastening.is_anchor_for(self, index: Int) -> Bool {
  match @support {
    :frame => true
    :twin => false
    :pair(other) => other < index
  }
}

// A collar between two scrolls fits in a circle of this radius.
pub fn collar_radius(bar: Bar) -> F64 { 1.6 * bar }

fn Gate.is_in_way(self, scroll: Scroll, collar: Point) -> Bool {
  range = collar_radius(@bar) + @bar / 2.0
  scroll.is_near(collar, range) and scroll.distance_to(collar) < range
}

// Whether a new collar would be clear of the other collars, and of all iron that it doesn't hold.
fn Gate.has_room_for(self, collar: Fastening) -> Bool {
  radius = collar_radius(@bar)
  if collar.support is not :frame and @frame.clearance(collar.at) < radius { return false }
  if collar.support is not :twin and collar.at.x < radius { return false }
  for index, pair in @pairs {
    if collar.support != :pair(index) and @is_in_way(pair.right, collar.at) { return false }
    if pair.fastenings.any(other => @collars_clash(collar, other)) { return false }
  }

  true
}

fn Gate.collars_clash(self, a: Fastening, b: Fastening) -> Bool {
  distance(a.at, b.at) < 2.0 * collar_radius(@bar)
}

fn Gate.leaves_room_for_collars(self, pair: Pair) -> Bool {
  for i, collar in pair.fastenings {
    if not @has_room_for(collar) { return false }
    if pair.fastenings[..i].any(other => @collars_clash(collar, other)) { return false }
  }

  not @pairs.any(earlier => earlier.fastenings.any(collar => @is_in_way(pair.right, collar.at)))
}

// Adds the pair, or returns why it can't be added.
pub fn Gate.add(edit self, pair: Pair) -> Refusal? {
  claim identical(@pairs, if result is none { old @pairs + [pair] } else { old @pairs })

  if not is_in_bounds(pair.right, @frame, @bar) { return :out_of_bounds }
  if @pairs.any(earlier => pair.right.overlaps(earlier.right, @bar)) { return :overlaps }
  if not pair.fastenings.all(fastening => touches(fastening, pair.right, @frame, @bar, @pairs)) {
    return :not_touching
  }

  if not pair.has_separate_fastenings() { return :no_separate_fastenings }
  if not pair.fastenings.any(fastening => fastening.is_anchor_for(@pairs.size)) {
    return :not_connected
  }

  if not @leaves_room_for_collars(pair) { return :no_room_for_collar }
  @pairs.push(pair)
  none
}

// Whether a chain of fastenings leads from the pair at `index` to the frame.
pub spec fn reaches_frame(pairs: [Pair], index: Int) -> Bool {
  decreases index

  0 <= index < pairs.size and any fastening in pairs[index].fastenings {
    match fastening.support {
      :frame => true
      :twin => false
      :pair(other) => other < index and reaches_frame(pairs, other)
    }
  }
}

pub proof fn every_scroll_reaches_the_frame(gate: Gate) {
  claim every index in 0..gate.pairs.size { reaches_frame(gate.pairs, index) }
}

// No scroll swings on a single collar.
pub proof fn every_scroll_has_two_collars(gate: Gate) {
  claim every pair in gate.pairs { pair.fastenings.size >= 2 }
}

// Returns the scrolls of both halves.
pub fn Gate.scrolls(self) -> List<Scroll> {
  claim result.size == 2 * @pairs.size

  @pairs.map(pair => pair.right) + @pairs.map(pair => pair.right.mirrored())
}

// Returns the fastenings of both halves, each of which takes one collar. Twins share theirs.
pub fn Gate.collars(self) -> List<Fastening> {
  claim result.size == @pairs.sum(pair => collars_needed(pair.fastenings))

  var collars = List<Fastening>()
  for pair in @pairs { collars.append(pair.collars()) }
  collars
}

pub spec fn collars_needed(fastenings: [Fastening]) -> Int {
  fastenings.sum(fastening => if fastening.support is :twin { 1 } else { 2 })
}

fn Pair.collars(self) -> List<Fastening> {
  claim result.size == collars_needed(@fastenings)

  var collars = List<Fastening>()
  for right in @fastenings {
    collars.push(right)
    if right.support is not :twin {
      collars.push(Fastening { ..right, at: mirror(right.at), across: mirror(right.across) })
    }
  }

  collars
}
