// Decides whether a frame's rails and uprights can be built where the smith has put them.
import ./frames { Frame, Upright }
import ./units { HalfMm, Millimetres, half_of, in_half_mm }

pub type Fault =
  | rail_meets_frame(Int)
  | rails_meet(Int, Int)
  | upright_meets_side(Upright)
  | upright_meets_image(Upright)
  | wrong_low(Upright)
  | wrong_high(Upright)
  | end_off_rail(Upright)
  | uprights_meet(Upright, Upright)

// Each message names the option that has to change.
pub fn Fault.message(self) -> Text {
  match self {
    :rail_meets_frame(y) => "--rail {y} touches or passes the bottom or the top"
    :rails_meet(a, b) => "--rail {b} touches or passes the rail at {a}"
    :upright_meets_side(upright) => "--upright {upright.x} touches or passes a side"
    :upright_meets_image(upright) => "--upright {upright.x} touches or passes its own mirror image"
    :wrong_low(upright) => "--upright {upright} must begin at 0 or at a rail"
    :wrong_high(upright) => "--upright {upright} must end at a higher rail or at the frame's height"
    :end_off_rail(upright) => "--upright {upright} has an end that isn't wholly on its rail"
    :uprights_meet(a, b) => "--upright {b} touches or passes the upright at {a}"
  }
}

fn upright_fault(frame: Frame, upright: Upright) -> Fault? {
  claim (result is none) == stands_in(frame, upright)

  Upright { x, low, high } = upright
  inner_face = in_half_mm(x) - half_of(frame.upright_size)
  outer_face = in_half_mm(x) + half_of(frame.upright_size)
  if outer_face >= half_of(frame.width) { return :upright_meets_side(upright) }
  if x > 0 and inner_face <= 0 { return :upright_meets_image(upright) }
  if low != 0 and not frame.rails.has(low) { return :wrong_low(upright) }
  if high <= low or high != frame.height and not frame.rails.has(high) {
    return :wrong_high(upright)
  }

  (bottom, top) = frame.ends_of(upright)
  if low != 0 and frame.side_of(outer_face, bottom) is :outside { return :end_off_rail(upright) }
  if high != frame.height and frame.side_of(outer_face, top) is :outside {
    return :end_off_rail(upright)
  }

  none
}

// If one ends at the rail where the other begins, that rail is between them.
fn uprights_meet(a: Upright, b: Upright, size: Millimetres) -> Bool {
  (a.x - b.x).abs() <= size and a.low < b.high and b.low < a.high
}

pub fn fault_in(frame: Frame) -> Fault? {
  claim (result is none) == (rails_fit(frame) and uprights_fit(frame))

  for i, y in frame.rails {
    if in_half_mm(min(y, frame.height - y)) <= half_of(frame.rail_size) {
      return :rail_meets_frame(y)
    }

    for other in frame.rails[..i] {
      if (y - other).abs() <= frame.rail_size { return :rails_meet(other, y) }
    }
  }

  for i, upright in frame.uprights {
    if upright_fault(frame, upright) is some(fault) { return fault }
    for j, other in frame.uprights[..i] {
      invariant every k in 0..j { are_apart(frame, frame.uprights[k], upright) }

      proof ends_keep_their_order(frame, other, upright)
      if uprights_meet(other, upright, frame.upright_size) { return :uprights_meet(other, upright) }
    }
  }

  none
}

// These give the rules by where the faces of the iron are. They count half millimetres in plain
// numbers, so a face is at twice its position, plus or minus its thickness.
spec fn rails_fit(frame: Frame) -> Bool {
  size = frame.rail_size
  every i, y in frame.rails {
    0 < 2 * y - size
      and 2 * y + size < 2 * frame.height
      and every j in 0..i { 2 * frame.rails[j] + size < 2 * y - size }
  }
}

spec fn uprights_fit(frame: Frame) -> Bool {
  every i, upright in frame.uprights {
    stands_in(frame, upright) and every j in 0..i { are_apart(frame, frame.uprights[j], upright) }
  }
}

spec fn stands_in(frame: Frame, upright: Upright) -> Bool {
  Upright { x, low, high } = upright
  (inner, outer) = (2 * x - frame.upright_size, 2 * x + frame.upright_size)
  (x == 0 or inner > 0)
    and outer < frame.width
    and low < high
    and (low == 0
      or frame.rails.has(low)
        and is_in_frame(frame, HalfMm(outer), HalfMm(2 * low + frame.rail_size)))
    and (high == frame.height
      or frame.rails.has(high)
        and is_in_frame(frame, HalfMm(outer), HalfMm(2 * high - frame.rail_size)))
}

spec fn is_in_frame(frame: Frame, x: HalfMm, y: HalfMm) -> Bool {
  frame.side_of(x, y) is not :outside
}

spec fn are_apart(frame: Frame, inner: Upright, outer: Upright) -> Bool {
  2 * inner.x + frame.upright_size < 2 * outer.x - frame.upright_size
    or is_below(frame, inner, outer)
    or is_below(frame, outer, inner)
}

spec fn is_below(frame: Frame, a: Upright, b: Upright) -> Bool {
  frame.ends_of(a).1 < frame.ends_of(b).0
}

proof fn ends_keep_their_order(frame: Frame, a: Upright, b: Upright) {
  claim if rails_fit(frame) and stands_in(frame, a) and stands_in(frame, b) {
    is_below(frame, a, b) == (a.high <= b.low)
  }
}
