// Decides whether a frame's rails and uprights can be built where the smith has put them.
import ./frames { Frame, Upright }

pub type Fault =
  | rail_meets_frame(Int)
  | rails_meet(Int, Int)
  | upright_meets_side(Upright)
  | upright_meets_image(Upright)
  | wrong_low(Upright)
  | wrong_high(Upright)
  | end_off_rail(Upright)
  | uprights_meet(Upright, Upright)

fn upright_fault(frame: Frame, upright: Upright) -> Fault? {
  Upright { x, low, high } = upright
  outer_face = 2 * x + frame.upright_size  // in half millimetres
  if outer_face >= frame.width { return :upright_meets_side(upright) }
  if x > 0 and 2 * x <= frame.upright_size { return :upright_meets_image(upright) }
  if low != 0 and not frame.rails.has(low) { return :wrong_low(upright) }
  if high <= low or high != frame.height and not frame.rails.has(high) {
    return :wrong_high(upright)
  }

  (bottom, top) = frame.ends_of(upright)
  if low != 0 and frame.side_of(outer_face, bottom) is :outside { return :end_off_rail(upright) }
  if high != frame.height and frame.side_of(outer_face, top) is :outside {
    return :end_off_rail(upright)
  }

  none
}

// If one ends at the rail where the other begins, that rail is between them.
fn uprights_meet(a: Upright, b: Upright, size: Int) -> Bool {
  (a.x - b.x).abs() <= size and a.low < b.high and b.low < a.high
}

pub fn fault_in(frame: Frame) -> Fault? {
  for i, y in frame.rails {
    if 2 * min(y, frame.height - y) <= frame.rail_size { return :rail_meets_frame(y) }
    for other in frame.rails[..i] {
      if (y - other).abs() <= frame.rail_size { return :rails_meet(other, y) }
    }
  }

  for i, upright in frame.uprights {
    if upright_fault(frame, upright) is some(fault) { return fault }
    for other in frame.uprights[..i] {
      if uprights_meet(other, upright, frame.upright_size) { return :uprights_meet(other, upright) }
    }
  }

  none
}
