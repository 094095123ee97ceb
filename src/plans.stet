// The finished design, with all that the drawing and the list say about it.
import ./gaps
import ./gates { Gate }
import ./omissions { Spot }
import ./scrolls { Length }
import ./surveys { Gap }

// `left_out` counts scrolls, and is none unless the smith pointed at some.
pub data Plan { gate: Gate, gap_limit: Length, marks: List<Gap>, left_out: Int? = none }

// Leaves out the pairs that are nearest the spots, and marks the gaps in what's left.
pub fn Plan.of(take gate: Gate, spots: [Spot], gap_limit: Length) -> Plan {
  var left_out: Int? = none
  if not spots.is_empty() {
    rest = omissions.leave_out(gate, spots)
    left_out = gate.scrolls.size - rest.scrolls.size
    gate = rest
  }

  Plan { marks: gaps.marks_for(gate, gap_limit), gate, gap_limit, left_out }
}
