// Decides whether a frame's rails and uprights can be built where the smith has put them.
import ./frames { Frame, Upright }

pub type Fault =
  | rail_meets_frame(Int)
  | rails_meet(Int, Int)
  | upright_meets_side(Upright)
  | upright_meets_image(Upright)
  | wrong_low(Upright)
  | wrong_high(Upright)
  | end_off_rail(Upright)
  | uprights_meet(Upright, Upright)

// Each message names the option that has to change.
pub fn Fault.message(self) -> Text {
  match self {
    :rail_meets_frame(y) => "--rail {y} touches or passes the bottom or the top"
    :rails_meet(a, b) => "--rail {b} touches or passes the rail at {a}"
    :upright_meets_side(upright) => "--upright {upright.x} touches or passes a side"
    :upright_meets_image(upright) => "--upright {upright.x} touches or passes its own mirror image"
    :wrong_low(upright) => "--upright {upright} must begin at 0 or at a rail"
    :wrong_high(upright) => "--upright {upright} must end at a higher rail or at the frame's height"
    :end_off_rail(upright) => "--upright {upright} has an end that isn't wholly on its rail"
    :uprights_meet(a, b) => "--upright {b} touches or passes the upright at {a}"
  }
}

fn upright_fault(frame: Frame, upright: Upright) -> Fault? {
  Upright { x, low, high } = upright
  outer_face = 2 * x + frame.upright_size  // in half millimetres
  if outer_face >= frame.width { return :upright_meets_side(upright) }
  if x > 0 and 2 * x <= frame.upright_size { return :upright_meets_image(upright) }
  if low != 0 and not frame.rails.has(low) { return :wrong_low(upright) }
  if high <= low or high != frame.height and not frame.rails.has(high) {
    return :wrong_high(upright)
  }

  (bottom, top) = frame.ends_of(upright)
  if low != 0 and frame.side_of(outer_face, bottom) is :outside { return :end_off_rail(upright) }
  if high != frame.height and frame.side_of(outer_face, top) is :outside {
    return :end_off_rail(upright)
  }

  none
}

// If one ends at the rail where the other begins, that rail is between them.
fn uprights_meet(a: Upright, b: Upright, size: Int) -> Bool {
  (a.x - b.x).abs() <= size and a.low < b.high and b.low < a.high
}

pub fn fault_in(frame: Frame) -> Fault? {
  for i, y in frame.rails {
    if 2 * min(y, frame.height - y) <= frame.rail_size { return :rail_meets_frame(y) }
    for other in frame.rails[..i] {
      if (y - other).abs() <= frame.rail_size { return :rails_meet(other, y) }
    }
  }

  for i, upright in frame.uprights {
    if upright_fault(frame, upright) is some(fault) { return fault }
    for other in frame.uprights[..i] {
      if uprights_meet(other, upright, frame.upright_size) { return :uprights_meet(other, upright) }
    }
  }

  none
}
