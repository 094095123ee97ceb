// A gate, and the rules that it keeps. The search only proposes pairs, and `Gate.add` decides.
part links, removal, proofs/links, proofs/removal

import parallel
import ./arcs { Edge, Point, centre_line, distance, mirror }
import ./frames { Frame }
import ./members { Member }
import ./scrolls { Bar, Form, Scroll }

// A collar's middle is this close to the face of each bar that it holds, in millimetres.
pub const touch_tolerance = 0.1

// What a scroll is fastened to.
pub type Support =
  | frame
  | member(Member)  // a rail or an upright
  | twin            // its own mirror image
  | pair(Size)      // the scroll of that pair that's in the same half of the gate

// Twins touch a middle upright on opposite faces, and one collar goes round all three bars.
fn Support.is_middle_upright(self) -> Bool {
  self is :member(member) and member.is_middle_upright()
}

// Whether both twins are fastened here, by one collar.
fn Support.is_shared(self) -> Bool { self is :twin or @is_middle_upright() }

// Whether it stays in place without the help of any collar.
fn Support.is_fixed(self) -> Bool {
  match self {
    :frame | :member(_) => true
    :twin | :pair(_) => false
  }
}

fn Support.mirrored(self) -> Support {
  if self is :member(member) { :member(member.mirrored()) } else { self }
}

// `at` is where the iron touches, and `across` is the unit vector from the support to the scroll.
pub data Fastening { at: Point, across: Point, support: Support }

// A pair is given by its right scroll and that one's fastenings. The left is their mirror image.
pub data Pair { right: Scroll, fastenings: List<Fastening> }

// A collar fastens a scroll to its support. `at` is where they touch, and `across` is the unit
// vector from there to the scroll. `scroll` is an index among the gate's scrolls, where pair n has
// its right one at 2n and its left one at 2n + 1.
pub data Collar { at: Point, across: Point, scroll: Int, support: Support }

fn twin_of(index: Int) -> Int {
  if index % 2 == 0 { index + 1 } else { index - 1 }
}

// Returns the index of the second scroll in the collar, if it holds two.
pub fn Collar.other_scroll(self) -> Int? {
  if @support is :pair(pair) { return 2 * pair + @scroll % 2 }
  if @support.is_shared() { twin_of(@scroll) } else { none }
}

fn Collar.mirrored(self) -> Collar {
  Collar {
    at: mirror(@at),
    across: mirror(@across),
    scroll: twin_of(@scroll),
    support: @support.mirrored(),
  }
}

pub type Refusal =
  | out_of_bounds
  | overlaps
  | not_touching
  | no_separate_fastenings
  | not_connected
  | no_room_for_collar

// The search builds on the pairs. The scrolls and the collars are those of both halves, and are
// what's drawn and listed, so the rules are stated of them.
pub type Gate {
  pub readonly frame: Frame,
  pub readonly bar: Bar,
  pub readonly pairs: List<Pair>,
  pub readonly scrolls: List<Scroll>,
  pub readonly collars: List<Collar>,
}
  // Each pair's right scroll is followed by its mirror image, and there are no others.
  claim @scrolls.size == 2 * @pairs.size
  claim every i, pair in @pairs {
    identical(@scrolls[2 * i], pair.right) and identical(@scrolls[2 * i + 1], pair.right.mirrored())
  }
  // The collars are those of the pairs' fastenings, in order.
  claim identical(@collars, collars_of(@pairs))
  // Twins share a collar, on each other or round a middle upright. Any other fastening takes one on
  // each side.
  claim @collars.size == @pairs.sum(pair => collars_needed(pair.fastenings))
  claim every collar in @collars {
    collar.is_between_twins() or any image in @collars { is_mirror_image(collar, image) }
  }
  claim every collar in @collars { joins_only_twins_across_member(collar) }
  // No scroll overlaps the frame, a rail, an upright, the centre line or another scroll.
  claim every scroll in @scrolls { is_inside(scroll, @frame, @bar) }
  claim every scroll in @scrolls { is_clear_of_members(scroll, @frame, @bar) }
  claim every pair in @pairs { is_beyond(pair.right, centre_line, @bar) }
  claim every i, scroll in @scrolls {
    every j in 0..i { not scroll.overlaps(@scrolls[j], @bar) }
  }
  // The iron touches at every collar, and each scroll has two collars that are well apart.
  claim every collar in @collars { collar.touches(@frame, @bar, @scrolls) }
  claim every i, scroll in @scrolls { hangs_on_two(i, scroll.form, @collars) }
  // A chain of collars leads from each scroll to the frame, or to a member.
  claim every i in 0..@scrolls.size { reaches_frame(@collars, i, none) }
  // That's still so if any one collar is cut, so nothing can swing.
  claim every i in 0..@scrolls.size { survives_any_cut(@collars, i) }
  // Each collar is clear of the other collars, of the iron that it doesn't hold, and of the ends
  // and other turns of the scrolls that it does. That's so on both sides of any member that it goes
  // round.
  claim every i, collar in @collars {
    every j in 0..i { not collars_clash(collar, @collars[j], @bar) }
  }
  claim if @frame.members() returns members {
    every collar in @collars { collar.is_clear_of_iron(@frame, members, @bar, @scrolls) }
  }

pub fn Gate.new(frame: Frame, bar: Bar) -> Gate {
  Gate { frame, bar, pairs: [], scrolls: [], collars: [] }
}

fn is_inside(scroll: Scroll, frame: Frame, bar: Bar) -> Bool {
  scroll.arcs.all(arc => frame.contains(arc, bar / 2.0))
}

// Whether all of the scroll's iron is on the edge's open side.
fn is_beyond(scroll: Scroll, edge: Edge, bar: Bar) -> Bool {
  scroll.arcs.all(arc => edge.clearance(arc.farthest_along(-edge.inward)) >= bar / 2.0)
}

// No member has a free end that a scroll could curl round.
fn is_clear_of_members(scroll: Scroll, frame: Frame, bar: Bar) -> Bool {
  frame.members().all(member => member.edges().any(edge => is_beyond(scroll, edge, bar)))
}

fn is_on_face(at: Point, scroll: Scroll, bar: Bar) -> Bool {
  (scroll.distance_to(at) - bar / 2.0).abs() <= touch_tolerance
}

fn Collar.holds(self, index: Int) -> Bool { @scroll == index or @other_scroll() == index }

spec fn Collar.is_between_twins(self) -> Bool {
  @other_scroll() is some(other) and other / 2 == @scroll / 2
}

// Returns the collar as it meets the scroll at `index`. Twins touch a middle upright on opposite
// faces, and all other bars touch each other.
fn Collar.meeting(self, index: Int) -> Collar {
  if @scroll == index or not @support.is_middle_upright() { return self }
  Collar { ..self, at: mirror(@at), across: mirror(@across) }
}

spec fn is_mirror_image(a: Collar, b: Collar) -> Bool {
  identical(b.at, mirror(a.at)) and identical(b.across, mirror(a.across))
}

spec fn joins_only_twins_across_member(collar: Collar) -> Bool {
  :member(member) = collar.support else return true
  collar.other_scroll() is none or collar.is_between_twins() and member.is_middle_upright()
}

fn Collar.touches(self, frame: Frame, bar: Bar, scrolls: [Scroll]) -> Bool {
  if not @touches_scroll(@scroll, bar, scrolls) { return false }
  if @other_scroll() is some(other)
      and (other == @scroll or not @touches_scroll(other, bar, scrolls)) {
    return false
  }

  match @support {
    :frame => frame.clearance(@at).abs() <= touch_tolerance
    :member(member) => is_on_member(@at, @across, member, frame)
    :twin => @at.x == 0.0
    :pair(_) => true
  }
}

fn Collar.touches_scroll(self, index: Int, bar: Bar, scrolls: [Scroll]) -> Bool {
  0 <= index < scrolls.size and is_on_face(@meeting(index).at, scrolls[index], bar)
}

fn is_on_member(at: Point, across: Point, member: Member, frame: Frame) -> Bool {
  frame.members().has(member)
    and member.clearance(at).abs() <= touch_tolerance
    and across == member.face_toward(at).inward
}

// Two collars that are closer than this act as one hinge.
pub fn least_separation(form: Form) -> F64 { F64(form.size) / 3.0 }

// Returns how far apart two collars meet the scroll at `index`.
fn span_on(index: Int, a: Collar, b: Collar) -> F64 {
  distance(a.meeting(index).at, b.meeting(index).at)
}

fn has_separate_collars(index: Int, form: Form, collars: [Collar]) -> Bool {
  claim result == hangs_on_two(index, form, collars)

  for i, a in collars {
    if not a.holds(index) { continue }
    if collars[..i].any(b => b.holds(index) and span_on(index, a, b) >= least_separation(form)) {
      return true
    }
  }

  false
}

spec fn hangs_on_two(index: Int, form: Form, collars: [Collar]) -> Bool {
  any i, a in collars {
    any j, b in collars {
      j < i and a.holds(index) and b.holds(index) and span_on(index, a, b) >= F64(form.size) / 3.0
    }
  }
}

// Whether this fastens the pair whose right scroll is at `right` to the frame, a member or a scroll
// of an earlier pair.
fn Collar.anchors(self, right: Int) -> Bool {
  @scroll / 2 == right / 2 and match @support {
    :frame | :member(_) => true
    :twin => false
    :pair(pair) => pair < right / 2
  }
}

// A fastening that isn't shared gives two, one on each side.
fn has_two_anchors(right: Int, collars: [Collar]) -> Bool {
  claim result == is_anchored_twice(right, collars)

  first = collars.find_where(collar => collar.anchors(right)) else return false
  collars[first + 1..].any(collar => collar.anchors(right))
}

spec fn is_anchored_twice(right: Int, collars: [Collar]) -> Bool {
  any i, a in collars {
    any j, b in collars { j < i and a.anchors(right) and b.anchors(right) }
  }
}

// A collar stands this far proud of each bar, and reaches this far along them each way.
pub fn collar_lip(bar: Bar) -> F64 { 0.35 * bar }
pub fn collar_half_width(bar: Bar) -> F64 { 0.8 * bar }

// Whether a scroll leaves too little room for a collar that holds it. The collar could hang off the
// end of the bar, or have another turn of the curl within a quarter of a bar beyond a lip.
fn cramps_collar(scroll: Scroll, collar: Collar, bar: Bar) -> Bool {
  if scroll.bar_ends().any(end => distance(end, collar.at) < collar_radius(bar)) { return true }

  to_end = collar.across * (bar + collar_lip(bar) + bar / 4.0)
  for end in [collar.at + to_end, collar.at - to_end] {
    // This walks along the end of that room, as far at a time as the nearest iron allows. Even the
    // least step is so short that only a sliver, too thin to draw, could reach in unseen.
    var along = -collar_half_width(bar)
    while along <= collar_half_width(bar) {
      space = scroll.distance_to(end + collar.across.perpendicular() * along) - bar / 2.0
      if space < 0.0 { return true }
      along += max(space, bar / 200.0)
    }
  }

  false
}

// A collar between two scrolls fits in a circle of this radius.
pub fn collar_radius(bar: Bar) -> F64 { 1.6 * bar }

// Tests the centre of each circle that the collar needs. One round a member has a second circle for
// its far end. What's between them lies on the member, where nothing can get without meeting one.
fn Collar.any_centre(self, bar: Bar, test: fn(Point) -> Bool) -> Bool {
  if test(@at) { return true }
  :member(member) = @support else return false
  behind = member.thickness() + if member.is_middle_upright() { bar } else { 0.0 }
  behind > bar and test(@at - @across * (behind - bar))
}

fn is_in_way(scroll: Scroll, collar: Collar, bar: Bar) -> Bool {
  range = collar_radius(bar) + bar / 2.0
  collar.any_centre(bar, p => scroll.is_near(p, range) and scroll.distance_to(p) < range)
}

fn collars_clash(a: Collar, b: Collar, bar: Bar) -> Bool {
  a.any_centre(bar, p => b.any_centre(bar, q => distance(p, q) < 2.0 * collar_radius(bar)))
}

fn is_frame_in_way(frame: Frame, collar: Collar, bar: Bar) -> Bool {
  collar.any_centre(bar, p => frame.clearance(p) < collar_radius(bar))
}

fn is_member_in_way(member: Member, collar: Collar, bar: Bar) -> Bool {
  collar.any_centre(bar, p => member.clearance(p) < collar_radius(bar))
}

spec fn Collar.is_clear_of_iron(
  self,
  frame: Frame,
  members: [Member],
  bar: Bar,
  scrolls: [Scroll],
) -> Bool {
  (@support is :frame or not is_frame_in_way(frame, self, bar))
    and (every member in members {
      @support == :member(member) or not is_member_in_way(member, self, bar)
    })
    and every index, scroll in scrolls {
      if @holds(index) {
        not cramps_collar(scroll, @meeting(index), bar)
      } else {
        not is_in_way(scroll, self, bar)
      }
    }
}

fn Collar.has_room(self, frame: Frame, bar: Bar, scrolls: [Scroll]) -> Bool {
  claim result == @is_clear_of_iron(frame, frame.members(), bar, scrolls)

  if @support is not :frame and is_frame_in_way(frame, self, bar) { return false }
  for member in frame.members() {
    if @support != :member(member) and is_member_in_way(member, self, bar) { return false }
  }

  for index, scroll in scrolls {
    is_blocked = if @holds(index) {
      cramps_collar(scroll, @meeting(index), bar)
    } else {
      is_in_way(scroll, self, bar)
    }

    if is_blocked { return false }
  }

  true
}

// Returns the rule that's broken by the last two scrolls, or by the collars from `first` on.
fn broken_rule(
  frame: Frame,
  bar: Bar,
  scrolls: [Scroll],
  collars: [Collar],
  first: Int,
) -> Refusal? {
  require scrolls.size >= 2, 0 <= first <= collars.size

  claim if result is none {
    every i in scrolls.size - 2..scrolls.size {
      is_inside(scrolls[i], frame, bar)
        and is_clear_of_members(scrolls[i], frame, bar)
        and every j in 0..i { not scrolls[i].overlaps(scrolls[j], bar) }
    }
  }

  claim if result is none {
    every i in scrolls.size - 2..scrolls.size { hangs_on_two(i, scrolls[i].form, collars) }
  }

  claim if result is none { is_anchored_twice(scrolls.size - 2, collars) }

  claim if result is none {
    every i in first..collars.size {
      collars[i].touches(frame, bar, scrolls)
        and collars[i].is_clear_of_iron(frame, frame.members(), bar, scrolls)
        and every j in 0..i { not collars_clash(collars[i], collars[j], bar) }
    }
  }

  claim if result is none {
    every i in scrolls.size - 2..scrolls.size {
      every j in 0..first { not is_in_way(scrolls[i], collars[j], bar) }
    }
  }

  right = scrolls.size - 2
  added = collars[first..]
  for i in right..scrolls.size {
    invariant every done in right..i {
      is_inside(scrolls[done], frame, bar)
        and is_clear_of_members(scrolls[done], frame, bar)
        and every j in 0..done { not scrolls[done].overlaps(scrolls[j], bar) }
    }

    if not is_inside(scrolls[i], frame, bar) { return :out_of_bounds }
    if not is_clear_of_members(scrolls[i], frame, bar) { return :overlaps }
    if scrolls[..i].any(other => scrolls[i].overlaps(other, bar)) { return :overlaps }
  }

  if not added.all(collar => collar.touches(frame, bar, scrolls)) { return :not_touching }
  for i in right..scrolls.size {
    if not has_separate_collars(i, scrolls[i].form, added) { return :no_separate_fastenings }
  }

  if not has_two_anchors(right, added) { return :not_connected }

  for i in first..collars.size {
    // Without this, the proof takes a long search.
    invariant every done in first..i {
      collars[done].is_clear_of_iron(frame, frame.members(), bar, scrolls)
        and every j in 0..done { not collars_clash(collars[done], collars[j], bar) }
    }

    if not collars[i].has_room(frame, bar, scrolls) { return :no_room_for_collar }
    if collars[..i].any(other => collars_clash(collars[i], other, bar)) {
      return :no_room_for_collar
    }
  }

  for scroll in scrolls[right..] {
    if collars[..first].any(collar => is_in_way(scroll, collar, bar)) { return :no_room_for_collar }
  }

  none
}

// Adds both scrolls of the pair and their collars, or returns why they can't be added.
pub fn Gate.add(edit self, pair: Pair) -> Refusal? {
  claim identical(@pairs, if result is none { old @pairs + [pair] } else { old @pairs })
  claim if result is not none { identical(self, old self) }
  claim if result is none {
    identical(@scrolls, old @scrolls + [pair.right, pair.right.mirrored()])
  }

  if not is_beyond(pair.right, centre_line, @bar) { return :out_of_bounds }
  (right, first_collar) = (@scrolls.size, @collars.size)
  @scrolls.push(pair.right)
  @scrolls.push(pair.right.mirrored())
  @collars.append(pair.collars(right))
  if broken_rule(@frame, @bar, @scrolls, @collars, first_collar) is some(refusal) {
    @scrolls.truncate(right)
    @collars.truncate(first_collar)
    return refusal
  }

  proof anchored_pair_is_firm(old @collars, @collars, right)
  proof collars_of_one_more(@pairs, pair)
  @pairs.push(pair)
  none
}

pub spec fn collars_needed(fastenings: [Fastening]) -> Int {
  fastenings.sum(fastening => match fastening.support {
    :twin => 1
    :member(member) if member.is_middle_upright() => 1
    else => 2
  })
}

// Returns the collars of both scrolls, given the right one's place among the gate's scrolls.
fn Pair.collars(self, right: Size) -> List<Collar> {
  proved require right % 2 == 0

  claim identical(result, collars_for(@fastenings, right / 2))
  claim result.size == collars_needed(@fastenings)
  claim every collar in result { joins_only_twins_across_member(collar) }
  claim every collar in result {
    collar.is_between_twins() or any image in result { is_mirror_image(collar, image) }
  }

  var collars = List<Collar>()
  for Fastening { at, across, support } in @fastenings {
    collar = Collar { at, across, scroll: right, support }
    collars.push(collar)
    if not support.is_shared() { collars.push(collar.mirrored()) }
  }

  collars
}

pub proof fn every_scroll_reaches_the_frame(gate: Gate) {
  claim every index in 0..gate.scrolls.size { reaches_frame(gate.collars, index, none) }
}

// No scroll swings on a single collar of its own.
pub proof fn every_scroll_has_two_collars(gate: Gate) {
  claim every index in 0..gate.scrolls.size {
    any i, a in gate.collars {
      any j, b in gate.collars { i != j and a.holds(index) and b.holds(index) }
    }
  }
}
