// The list that the smith works from.
import unicode
import ./frames { Frame, Position, Upright }
import ./gates { Gate }
import ./plans { Plan }
import ./scrolls { Form, Length, Scroll }
import ./surveys { Gap }
import ./units { Millimetres, half_of, in_half_mm }

// The straight bar that one scroll is bent from.
data Piece { form: Form, length: Millimetres }

data Cut { piece: Piece, count: Int }

fn piece_for(scroll: Scroll) -> Piece { Piece { form: scroll.form, length: scroll.bar_length() } }

spec fn Piece.is_for(self, scroll: Scroll) -> Bool {
  @form == scroll.form and @length == scroll.bar_length()
}

// Returns a cut for each kind of piece that the scrolls take, longest first.
fn cuts(scrolls: [Scroll]) -> List<Cut> {
  // Each scroll is listed under its own form and length, and each row counts just those scrolls.
  claim every scroll in scrolls { result.any(cut => cut.piece.is_for(scroll)) }
  claim every cut in result {
    cut.count > 0 and cut.count == scrolls.count(scroll => cut.piece.is_for(scroll))
  }

  claim every i, cut in result {
    every j in 0..i { cut.piece != result[j].piece }
  }

  claim result.sum(cut => cut.count) == scrolls.size

  pieces = scrolls.map(piece_for)
  var all = List<Cut>()
  for done, piece in pieces {
    invariant every cut in all {
      cut.count > 0 and cut.count == scrolls[..done].count(scroll => cut.piece.is_for(scroll))
    }

    invariant every earlier in pieces[..done] { all.any(cut => cut.piece == earlier) }
    invariant every i, cut in all {
      every j in 0..i { cut.piece != all[j].piece }
    }

    if all.find_where(cut => cut.piece == piece) is some(at) {
      all[at].count += 1
    } else {
      all.push(Cut { piece, count: 1 })
    }
  }

  all.sorted_by(cut => -cut.piece.length)
}

fn bar_table(gate: Gate) -> Text {
  all = cuts(gate.scrolls)
  var rows: List<List<Text>> = [["Scroll", "Count", "Each (mm)", "Total (mm)"]]
  for Cut { piece, count } in all {
    rows.push(["{piece.form}", "{count}", "{piece.length}", "{count * piece.length}"])
  }

  total = all.sum(cut => cut.count * cut.piece.length)
  rows.push(["All", "{all.sum(cut => cut.count)}", "", "{total}"])
  unicode.format_table(rows, [:left, :right, :right, :right])
}

// A rail is longest along its lower face, and each end is half its length from the centre line.
fn rail_length(frame: Frame, y: Position) -> Millimetres {
  lower_face = in_half_mm(y) - half_of(frame.rail_size)
  var length = 0
  while frame.side_of(half_of(length), lower_face) is :inside { length += 1 }
  length
}

// An upright is longest where it's nearest to the centre line.
fn upright_length(frame: Frame, upright: Upright) -> Millimetres {
  x = max(in_half_mm(upright.x) - half_of(frame.upright_size), 0)
  (bottom, top) = frame.ends_of(upright)
  var length = 0
  loop {
    end = bottom + in_half_mm(length)
    if end >= top or frame.side_of(x, end) is not :inside { return length }
    length += 1
  }
}

fn member_lines(frame: Frame) -> Text {
  var lines = ""
  for y in frame.rails {
    lines.add("Rail at {y}: 1 x {rail_length(frame, y)} mm, {frame.rail_size} mm thick\n")
  }

  for upright in frame.uprights {
    (count, length) = (if upright.x == 0 { 1 } else { 2 }, upright_length(frame, upright))
    lines.add("Upright at {upright.x}, from {upright.low} to {upright.high}: ")
    lines.add("{count} x {length} mm, {frame.upright_size} mm thick\n")
  }

  if frame.has_members() { lines.add("\n") }
  lines
}

fn collar_line(gate: Gate) -> Text {
  collars = gate.collars
  on_frame = collars.count(collar => collar.support is :frame)
  on_members = collars.count(collar => collar.support is :member(_))
  between = collars.size - on_frame - on_members
  members: Text = if gate.frame.has_members() { " {on_members} to rails and uprights," } else { "" }
  "Collars: {collars.size} ({on_frame} to the frame,{members} {between} between scrolls)"
}

fn gap_line(marks: [Gap], limit: Length) -> Text {
  widest = marks.max_by(mark => mark.width) else return "Gaps over {limit} mm: none"
  "Gaps over {limit} mm: {marks.size} marked, the widest {widest.width} mm"
}

pub fn text(plan: Plan) -> Text {
  Plan { gate, gap_limit, marks, left_out } = plan
  frame = gate.frame
  arch: Text = if frame.rise > 0 { ", arch {frame.rise} mm" } else { "" }
  last_line: Text = if left_out is some(count) { "Left out: {count} scrolls\n" } else { "" }
  """
    Frame {frame.width} x {frame.height} mm{arch}, bar {gate.bar} mm

    {bar_table(gate)}
    {member_lines(frame)}{collar_line(gate)}
    {gap_line(marks, gap_limit)}
    {last_line}
    """
}
