// Draws a gate as SVG, with one unit to the millimetre.
import markup
import ./arcs { Point, point }
import ./collar_room
import ./collars { Collar }
import ./frames { Frame }
import ./gates { Gate }
import ./members { Member }
import ./pairs
import ./plans { Plan }
import ./scrolls { Bar, Scroll }
import ./surveys { Gap }

const paper = "#faf6ec"
const iron = "#23262b"
const brass = "#d49a2a"
const red = "#c4271c"

// The line of collars is longer if there are rails or uprights.
fn caption_width_in_ems(frame: Frame) -> F64 {
  if frame.has_members() { 54.0 } else { 36.0 }
}

fn number(value: F64) -> Text { "{(value * 1000.0).round() / 1000.0 + 0.0}" }  // -0 + 0 is 0.

// In SVG, y points down.
fn coordinates(p: Point) -> Text { "{number(p.x)} {number(-p.y)}" }

// The frame grows outward from the sizes that were given, so this only affects the picture.
fn frame_thickness(bar: Bar) -> F64 { 2.5 * bar }

// Returns the path command, less its end, that follows the top of the frame leftward.
fn along_top(frame: Frame) -> Text {
  if frame.arch() is some(arch) { "A {arch.radius} {arch.radius} 0 0 0" } else { "L" }
}

fn frame_outline(frame: Frame) -> Text {
  side = frame.half_width()
  spring = F64(frame.height - frame.rise)
  top = along_top(frame)
  "M {-side} 0 H {side} V {number(-spring)} {top} {coordinates(point(-side, spring))} Z"
}

// Traces the part of a member that's inside the frame. Its top is followed from right to left: up
// the arch, along the level and down the arch, any of which may have no length.
fn member_outline(member: Member, frame: Frame) -> Text {
  (foot, level) = (frame.half_width_at(member.bottom), frame.half_width_at(member.top))
  (left, right) = (max(member.left, -foot), min(member.right, foot))
  corners = [right, level.clamp(left, right), (-level).clamp(left, right), left]
  var path = "M {coordinates(point(left, member.bottom))} H {number(right)}"
  for i, x in corners {
    if i > 0 and x == corners[i - 1] { continue }
    command: Text = if i % 2 == 1 { along_top(frame) } else { "L" }
    path.add(" {command} {coordinates(point(x, min(member.top, frame.height_at(x))))}")
  }

  path + " Z"
}

fn member_shape(member: Member, frame: Frame) -> Html {
  "<path class='{member.kind.name}' d='{member_outline(member, frame)}' fill='{iron}'/>\n"
}

fn scroll_shape(scroll: Scroll) -> Html {
  var path = ""
  for index, arc in scroll.arcs {
    (from, to, sweep) = if scroll.runs_clockwise(index) {
      (arc.end(), arc.start(), 1)
    } else {
      (arc.start(), arc.end(), 0)
    }

    if index == 0 { path.add("M {coordinates(from)}") }
    path.add(" A {number(arc.radius)} {number(arc.radius)} 0 0 {sweep} {coordinates(to)}")
  }

  "<path class='scroll' d='{path}'><title>{scroll.form}</title></path>\n"
}

// A collar is a band across its bars, which stands a little proud at each end.
fn collar_shape(collar: Collar, bar: Bar) -> Html {
  (at, behind, ahead) = match collar.support {
    :frame => (collar.at, frame_thickness(bar), bar)
    :member(member) if member.is_middle_upright() =>
      (point(0.0, collar.at.y), collar.at.x + bar, collar.at.x + bar)
    :member(member) => (collar.at, member.thickness(), bar)
    :twin | :pair(_) => (collar.at, bar, bar)
  }

  (lip, side) = (collar_room.lip(bar), collar_room.half_width(bar))
  degrees = (-collar.across.y).atan2(collar.across.x).to_degrees()
  place = "translate({coordinates(at)}) rotate({number(degrees)})"
  """
    <rect class='collar' transform='{place}' x='{number(-behind - lip)}' y='{number(-side)}'
      width='{number(behind + ahead + 2.0 * lip)}' height='{number(2.0 * side)}' rx='{number(lip)}'/>

    """
}

fn collar_shapes(gate: Gate) -> List<Html> {
  claim result.size == gate.pairs.sum(pair => pairs.collars_needed(pair.fastenings))

  gate.collars.map(collar => collar_shape(collar, gate.bar))
}

// A mark is the ball that would pass, labelled with its diameter.
fn mark_shape(mark: Gap) -> Html {
  (centre, width) = (mark.centre(), F64(mark.width))
  (x, y) = (number(centre.x), number(-centre.y))

  // Close to the centre line, a mark and its mirror image share one label.
  label: Text = if -width / 4.0 < centre.x < 0.0 { "" } else { "{mark.width}" }
  """
    <circle class='gap' cx='{x}' cy='{y}' r='{number(width / 2.0)}' fill-opacity='0.16'
      stroke='{red}' stroke-width='{number(width / 100.0)}'/>
    <text x='{x}' y='{y}' dy='0.35em' font-size='{number(width / 5.0)}'>{label}</text>

    """
}

// The caption is written under the gate.
pub fn svg(plan: Plan, caption: Str) -> Text {
  Plan { gate, marks, .. } = plan
  frame = gate.frame
  thickness = frame_thickness(gate.bar)
  lines = caption.lines()
  font_size = F64(frame.width + frame.height) / 110.0
  line_height = 1.4 * font_size
  margin = thickness + 2.5 * font_size
  width = max(F64(frame.width), caption_width_in_ems(frame) * font_size) + 2.0 * margin
  height = F64(frame.height) + 2.0 * margin + F64(lines.size + 1) * line_height
  (left, top) = (number(-width / 2.0), number(-F64(frame.height) - margin))

  var rows = List<Html>()
  for index, line in lines {
    y = number(margin + F64(index) * line_height)
    rows.push(
      "<text x='{number(margin - width / 2.0)}' y='{y}' xml:space='preserve'>{line}</text>\n"
    )
  }

  members = frame.members().map(member => member_shape(member, frame))

  // The frame's outline is stroked, and then filled to hide the inner half of the stroke. Corners
  // that are sharper than square are cut off, since their points could run out of the picture.
  picture: Html = """
    <svg xmlns='http://www.w3.org/2000/svg' viewBox='{left} {top} {number(width)} {number(height)}'>
    <title>Scrollwork for a gate</title>
    <rect x='{left}' y='{top}' width='{number(width)}' height='{number(height)}' fill='{paper}'/>
    <path d='{frame_outline(frame)}' stroke='{iron}' stroke-width='{number(2.0 * thickness)}'
      stroke-miterlimit='1.5'/>
    <path d='{frame_outline(frame)}' fill='{paper}'/>
    <g fill='{red}' font-family='sans-serif' text-anchor='middle'>
    {marks.map(mark_shape)}</g>
    {members}<g fill='none' stroke='{iron}' stroke-width='{number(gate.bar)}' stroke-linecap='round'>
    {gate.scrolls.map(scroll_shape)}</g>
    <g fill='{brass}' stroke='{iron}' stroke-width='{number(gate.bar / 8.0)}'>
    {collar_shapes(gate)}</g>
    <g fill='{iron}' font-family='monospace' font-size='{number(font_size)}'>
    {rows}</g>
    </svg>

    """

  picture.xml()
}
