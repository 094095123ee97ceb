// The room that a collar needs, and what may be in its way.
import ./arcs { Point, distance }
import ./collars { Collar }
import ./frames { Frame }
import ./members { Member }
import ./scrolls { Bar, Scroll }

// A collar stands proud of its bars by a lip at each end, and the smith needs room to spare beyond
// that to close it.
const lip_in_bars = 0.35
const spare_in_bars = 0.25

pub fn lip(bar: Bar) -> F64 { lip_in_bars * bar }

// A collar reaches this far along its bars each way.
pub fn half_width(bar: Bar) -> F64 { 0.8 * bar }

// How far a collar's room reaches from where its bars touch: one bar, the lip and what's to spare.
// A collar between two scrolls fits in a circle of this radius, corners and all.
fn collar_radius(bar: Bar) -> F64 { (1.0 + lip_in_bars + spare_in_bars) * bar }

// Whether a scroll leaves too little room for a collar that holds it. The collar could hang off the
// end of the bar, or have another turn of the curl within a quarter of a bar beyond a lip.
pub fn cramps_collar(scroll: Scroll, collar: Collar, bar: Bar) -> Bool {
  if scroll.bar_ends().any(end => distance(end, collar.at) < collar_radius(bar)) { return true }

  to_end = collar.across * collar_radius(bar)
  for end in [collar.at + to_end, collar.at - to_end] {
    // This walks along the end of that room, as far at a time as the nearest iron allows. Even the
    // least step is so short that only a sliver, too thin to draw, could reach in unseen.
    var along = -half_width(bar)
    while along <= half_width(bar) {
      space = scroll.distance_to(end + collar.across.perpendicular() * along) - bar / 2.0
      if space < 0.0 { return true }
      along += max(space, bar / 200.0)
    }
  }

  false
}

// Tests the centre of each circle that the collar needs. One round a member has a second circle for
// its far end. What's between them lies on the member, where nothing can get without meeting one.
fn any_centre(collar: Collar, bar: Bar, test: fn(Point) -> Bool) -> Bool {
  if test(collar.at) { return true }
  :member(member) = collar.support else return false

  // This is how much iron the collar holds behind the touch. A circle allows for one bar of that,
  // so the second is one bar in from the far end, and a member that's no thicker needs only the
  // first.
  behind = member.thickness() + if member.is_middle_upright() { bar } else { 0.0 }
  behind > bar and test(collar.at - collar.across * (behind - bar))
}

pub fn is_in_way(scroll: Scroll, collar: Collar, bar: Bar) -> Bool {
  range = collar_radius(bar) + bar / 2.0
  any_centre(collar, bar, p => scroll.is_near(p, range) and scroll.distance_to(p) < range)
}

pub fn collars_clash(a: Collar, b: Collar, bar: Bar) -> Bool {
  any_centre(a, bar, p => any_centre(b, bar, q => distance(p, q) < 2.0 * collar_radius(bar)))
}

fn is_frame_in_way(frame: Frame, collar: Collar, bar: Bar) -> Bool {
  any_centre(collar, bar, p => frame.clearance(p) < collar_radius(bar))
}

fn is_member_in_way(member: Member, collar: Collar, bar: Bar) -> Bool {
  any_centre(collar, bar, p => member.clearance(p) < collar_radius(bar))
}

pub spec fn is_clear_of_iron(
  collar: Collar,
  frame: Frame,
  members: [Member],
  bar: Bar,
  scrolls: [Scroll],
) -> Bool {
  (collar.support is :frame or not is_frame_in_way(frame, collar, bar))
    and (every member in members {
      collar.support == :member(member) or not is_member_in_way(member, collar, bar)
    })
    and every index, scroll in scrolls {
      if collar.holds(index) {
        not cramps_collar(scroll, collar.meeting(index), bar)
      } else {
        not is_in_way(scroll, collar, bar)
      }
    }
}

pub fn has_room(collar: Collar, frame: Frame, bar: Bar, scrolls: [Scroll]) -> Bool {
  claim result == is_clear_of_iron(collar, frame, frame.members(), bar, scrolls)

  if collar.support is not :frame and is_frame_in_way(frame, collar, bar) { return false }
  for member in frame.members() {
    if collar.support != :member(member) and is_member_in_way(member, collar, bar) { return false }
  }

  for index, scroll in scrolls {
    is_blocked = if collar.holds(index) {
      cramps_collar(scroll, collar.meeting(index), bar)
    } else {
      is_in_way(scroll, collar, bar)
    }

    if is_blocked { return false }
  }

  true
}
