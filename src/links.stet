// Follows the chains of collars that link scrolls to the frame.
part of gates

// Whether a chain of collars leads from the scroll at `index` to the frame, or to a member of it.
pub spec fn reaches_frame(collars: [Collar], index: Int) -> Bool {
  any length: Int { has_chain(collars, index, length) }
}

// Whether there's such a chain of at most `length` collars.
spec fn has_chain(collars: [Collar], index: Int, length: Int) -> Bool {
  decreases length

  length > 0 and any collar in collars {
    collar.holds(index) and match (collar.member, collar.other) {
      (none, some(other)) =>
        has_chain(collars, collar.scroll, length - 1) or has_chain(collars, other, length - 1)
      else => true
    }
  }
}

// Returns the scrolls that reach the frame.
fn linked_scrolls(collars: [Collar]) -> Set<Int> {
  claim every index: Int { result.has(index) == reaches_frame(collars, index) }

  var linked = Set<Int>()
  loop {
    count = linked.size
    for collar in collars {
      if not collar.is_link(linked) { continue }
      linked.add(collar.scroll)
      if collar.other is some(other) { linked.add(other) }
    }

    if linked.size == count { return linked }
  }
}

// Whether the collar is on the frame, a member or one of the linked scrolls.
fn Collar.is_link(self, linked: Set<Int>) -> Bool {
  other = @other else return true
  @member is not none or linked.has(@scroll) or linked.has(other)
}
