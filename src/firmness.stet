// Decides whether scrolls are held firmly. Each needs two collars that are well apart, and a chain
// to the frame whichever one collar is cut.
import ./arcs { distance }
import ./collars { Collar }
import ./links { hanging_scrolls, linked_scrolls, reaches_frame, survives_any_cut }
import ./scrolls { Form, Scroll }

// Two collars that are closer than this act as one hinge.
pub fn least_separation(form: Form) -> F64 { F64(form.size) / 3.0 }

// Returns how far apart two collars meet the scroll at `index`.
fn span_on(index: Int, a: Collar, b: Collar) -> F64 {
  distance(a.meeting(index).at, b.meeting(index).at)
}

pub fn has_separate_collars(index: Int, form: Form, collars: [Collar]) -> Bool {
  claim result == hangs_on_two(index, form, collars)

  for i, a in collars {
    if not a.holds(index) { continue }
    if collars[..i].any(b => b.holds(index) and span_on(index, a, b) >= least_separation(form)) {
      return true
    }
  }

  false
}

pub spec fn hangs_on_two(index: Int, form: Form, collars: [Collar]) -> Bool {
  any i, a in collars {
    any j, b in collars {
      j < i and a.holds(index) and b.holds(index) and span_on(index, a, b) >= F64(form.size) / 3.0
    }
  }
}

// A scroll that wouldn't be held, and what it would lack.
pub data Loose { scroll: Scroll, lack: Lack }

// A scroll lacks a second link if one collar is on all of its chains to the frame.
pub type Lack = separate_fastenings | link_to_frame | second_link

pub fn loose_scrolls(scrolls: [Scroll], collars: [Collar]) -> List<Loose> {
  claim result.is_empty() == every index, scroll in scrolls {
    hangs_on_two(index, scroll.form, collars)
      and reaches_frame(collars, index, none)
      and survives_any_cut(collars, index)
  }

  (linked, hanging) = (linked_scrolls(collars), hanging_scrolls(collars))
  var loose = List<Loose>()
  for index, scroll in scrolls {
    if not has_separate_collars(index, scroll.form, collars) {
      loose.push(Loose { scroll, lack: :separate_fastenings })
    } else if not linked.has(index) {
      loose.push(Loose { scroll, lack: :link_to_frame })
    } else if hanging.has(index) {
      loose.push(Loose { scroll, lack: :second_link })
    }
  }

  loose
}
