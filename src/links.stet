// Follows the chains of collars that link scrolls to the frame.
part of gates

// Unlike an Int, this has no upper limit.
spec data Chain { length: Int }

// Whether a chain of collars leads from the scroll at `index` to the frame, or to a member of it.
pub spec fn reaches_frame(collars: [Collar], index: Int) -> Bool {
  opaque

  any chain: Chain { has_chain(collars, index, chain) }
}

// Whether there's such a chain that's no longer than this one.
spec fn has_chain(collars: [Collar], index: Int, chain: Chain) -> Bool {
  decreases chain.length

  rest = Chain { length: chain.length - 1 }
  chain.length > 0 and any collar in collars {
    collar.holds(index) and match (collar.member, collar.other) {
      (none, some(other)) =>
        has_chain(collars, collar.scroll, rest) or has_chain(collars, other, rest)
      else => true
    }
  }
}

// Returns the scrolls that reach the frame.
fn linked_scrolls(collars: [Collar]) -> Set<Int> {
  claim every index: Int { result.has(index) == reaches_frame(collars, index) }

  var linked = Set<Int>()
  loop {
    invariant every index: Int {
      if linked.has(index) { reaches_frame(collars, index) }
    }

    var has_grown = false
    for at, collar in collars {
      invariant has_grown or every done in collars[..at] { done.leads_to(linked) is none }

      next = collar.leads_to(linked) else continue
      proof chain_grows(collars, at, next)
      linked.add(next)
      has_grown = true
    }

    if not has_grown {
      proof no_chain_is_missed(collars, linked)
      return linked
    }
  }
}

// If the collar is on the frame, a member or a linked scroll, this returns a scroll that it holds
// and that isn't linked yet.
fn Collar.leads_to(self, linked: Set<Int>) -> Int? {
  other = @other else @scroll
  is_fixed = @other is none or @member is not none
  if not (is_fixed or linked.has(@scroll) or linked.has(other)) { return none }
  if not linked.has(@scroll) { @scroll } else if not linked.has(other) { other } else { none }
}
