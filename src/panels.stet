// Rails run from side to side, and uprights end on rails or on the frame. So they cut the frame
// into panels that are rectangles, less what an arch cuts off.
import ./arcs { Point }
import ./frames { Frame, Upright }
import ./members { Member }

// The members around a panel of the right half. Where there's none, it reaches the frame, or on its
// inner side it runs on across the centre line.
pub data Panel { below: Member?, above: Member?, inner: Member?, outer: Member? }

// Returns the panel that holds a point of the right half. In a member, that's a panel beside it.
pub fn Panel.at(frame: Frame, p: Point) -> Panel {
  rails_below = frame.rails.partition_point(y => F64(y) <= p.y)
  floor = frame.rails[..rails_below].last()
  split = frame.uprights.partition_point(upright => F64(upright.x) <= p.x)
  inner = frame.uprights[..split].last_where(upright => rises_from(upright, floor else 0))
  outer = frame.uprights[split..].first_where(upright => rises_from(upright, floor else 0))
  Panel {
    below: floor.map(y => frame.rail_member(y)),
    above: frame.rails.get(rails_below).map(y => frame.rail_member(y)),
    inner: inner.map(upright => frame.upright_member(upright)),
    outer: outer.map(upright => frame.upright_member(upright)),
  }
}

fn rises_from(upright: Upright, y: Int) -> Bool { upright.low <= y < upright.high }

pub fn Panel.each_member(self, visit: fn(Member)) {
  if @below is some(member) { visit(member) }
  if @above is some(member) { visit(member) }
  if @inner is some(member) { visit(member) }
  if @outer is some(member) { visit(member) }
}

// Returns the lesser of the panel's width and its height.
pub fn Panel.breadth(self, frame: Frame) -> F64 {
  right = @outer?.left else frame.half_width()
  left = @inner?.right else -right
  min(right - left, (@above?.bottom else F64(frame.height)) - (@below?.top else 0.0))
}
