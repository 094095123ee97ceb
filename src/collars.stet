// A collar, what it holds, and whether the iron really touches inside it.
import ./arcs { Point, mirror }
import ./frames { Frame }
import ./members { Member }
import ./scrolls { Bar, Scroll }

// A collar's middle is this close to the face of each bar that it holds, in millimetres.
pub const touch_tolerance = 0.1

// What a scroll is fastened to.
pub type Support =
  | frame
  | member(Member)  // a rail or an upright
  | twin            // its own mirror image
  | pair(Size)      // the scroll of that pair that's in the same half of the gate

// Twins touch a middle upright on opposite faces, and one collar goes round all three bars.
fn Support.is_middle_upright(self) -> Bool {
  self is :member(member) and member.is_middle_upright()
}

// Whether both twins are fastened here, by one collar.
pub fn Support.is_shared(self) -> Bool { self is :twin or @is_middle_upright() }

// Whether it stays in place without the help of any collar.
pub fn Support.is_fixed(self) -> Bool {
  match self {
    :frame | :member(_) => true
    :twin | :pair(_) => false
  }
}

fn Support.mirrored(self) -> Support {
  if self is :member(member) { :member(member.mirrored()) } else { self }
}

// A collar fastens a scroll to its support. `at` is where they touch, and `across` is the unit
// vector from there to the scroll. `scroll` is an index among the gate's scrolls, where pair n has
// its right one at 2n and its left one at 2n + 1.
pub data Collar { at: Point, across: Point, scroll: Int, support: Support }

fn twin_of(index: Int) -> Int {
  if index % 2 == 0 { index + 1 } else { index - 1 }
}

// Returns the index of the second scroll in the collar, if it holds two.
pub fn Collar.other_scroll(self) -> Int? {
  // The gate's claims take this function's word for which scrolls a collar holds.
  claim @scroll < 0 or match @support {
    :frame => result is none
    :member(member) if not member.is_middle_upright() => result is none
    :member(_) | :twin =>
      result is some(twin) and twin >= 0 and twin != @scroll and twin / 2 == @scroll / 2
    :pair(pair) => result is some(other) and other / 2 == pair and other % 2 == @scroll % 2
  }

  if @support is :pair(pair) { return 2 * pair + @scroll % 2 }
  if @support.is_shared() { twin_of(@scroll) } else { none }
}

pub fn Collar.mirrored(self) -> Collar {
  Collar {
    at: mirror(@at),
    across: mirror(@across),
    scroll: twin_of(@scroll),
    support: @support.mirrored(),
  }
}

pub fn Collar.holds(self, index: Int) -> Bool { @scroll == index or @other_scroll() == index }

pub spec fn Collar.is_between_twins(self) -> Bool {
  @other_scroll() is some(other) and other / 2 == @scroll / 2
}

// Returns the collar as it meets the scroll at `index`. Twins touch a middle upright on opposite
// faces, and all other bars touch each other.
pub fn Collar.meeting(self, index: Int) -> Collar {
  if @scroll == index or not @support.is_middle_upright() { return self }
  Collar { ..self, at: mirror(@at), across: mirror(@across) }
}

pub fn Collar.touches(self, frame: Frame, bar: Bar, scrolls: [Scroll]) -> Bool {
  if not @touches_scroll(@scroll, bar, scrolls) { return false }
  if @other_scroll() is some(other)
      and (other == @scroll or not @touches_scroll(other, bar, scrolls)) {
    return false
  }

  match @support {
    :frame => frame.clearance(@at).abs() <= touch_tolerance
    :member(member) => is_on_member(@at, @across, member, frame)
    :twin => @at.x == 0.0
    :pair(_) => true
  }
}

fn Collar.touches_scroll(self, index: Int, bar: Bar, scrolls: [Scroll]) -> Bool {
  0 <= index < scrolls.size and is_on_face(@meeting(index).at, scrolls[index], bar)
}

fn is_on_face(at: Point, scroll: Scroll, bar: Bar) -> Bool {
  (scroll.distance_to(at) - bar / 2.0).abs() <= touch_tolerance
}

fn is_on_member(at: Point, across: Point, member: Member, frame: Frame) -> Bool {
  frame.members().has(member)
    and member.clearance(at).abs() <= touch_tolerance
    and across == member.face_toward(at).inward
}
