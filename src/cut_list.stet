// The list that the smith works from.
import unicode
import ./gaps { Gap }
import ./gates { Gate }
import ./scrolls { Form, Length }

data Cut { form: Form, count: Int, length: Int }

// Returns a cut for each form that the gate uses, longest first.
fn cuts(gate: Gate) -> List<Cut> {
  claim result.sum(cut => cut.count) == 2 * gate.pairs.size

  var all = List<Cut>()
  for scroll in gate.scrolls {
    if all.find_where(cut => cut.form == scroll.form) is some(at) {
      all[at].count += 1
    } else {
      all.push(Cut { form: scroll.form, count: 1, length: scroll.bar_length() })
    }
  }

  all.sorted_by(cut => -cut.length)
}

fn bar_table(gate: Gate) -> Text {
  all = cuts(gate)
  var rows: List<List<Text>> = [["Scroll", "Count", "Each (mm)", "Total (mm)"]]
  for cut in all {
    rows.push(["{cut.form}", "{cut.count}", "{cut.length}", "{cut.count * cut.length}"])
  }

  rows.push(["All", "{all.sum(cut => cut.count)}", "", "{all.sum(cut => cut.count * cut.length)}"])
  unicode.format_table(rows, [:left, :right, :right, :right])
}

fn gap_line(marks: [Gap], limit: Length) -> Text {
  widest = marks.max_by(mark => mark.width) else return "Gaps over {limit} mm: none"
  "Gaps over {limit} mm: {marks.size} marked, the widest {widest.width} mm"
}

pub fn text(gate: Gate, marks: [Gap], limit: Length) -> Text {
  frame = gate.frame
  arch: Text = if frame.rise > 0 { ", arch {frame.rise} mm" } else { "" }
  collars = gate.collars
  on_frame = collars.count(collar => collar.other is none)
  """
    Frame {frame.width} x {frame.height} mm{arch}, bar {gate.bar} mm

    {bar_table(gate)}
    Collars: {collars.size} ({on_frame} to the frame, {collars.size - on_frame} between scrolls)
    {gap_line(marks, limit)}

    """
}
