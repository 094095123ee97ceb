// Follows the chains of collars that link scrolls to the frame.
part proofs/links

import parallel
import ./collars { Collar }

// Unlike an Int, this has no upper limit.
spec data Chain { length: Int }

// Whether a chain of collars leads from the scroll at `index` to the frame, or to a member of it,
// without using the collar at `cut`.
pub spec fn reaches_frame(collars: [Collar], index: Int, cut: Int?) -> Bool {
  opaque

  any chain: Chain { has_chain(collars, index, cut, chain) }
}

// Whether the scroll at `index` still reaches the frame, whichever one collar is cut.
pub spec fn survives_any_cut(collars: [Collar], index: Int) -> Bool {
  every cut in 0..collars.size { reaches_frame(collars, index, cut) }
}

// Whether there's such a chain that's no longer than this one.
spec fn has_chain(collars: [Collar], index: Int, cut: Int?, chain: Chain) -> Bool {
  decreases chain.length

  rest = Chain { length: chain.length - 1 }
  chain.length > 0 and any at, collar in collars {
    cut != at and collar.holds(index) and match collar.support {
      :frame | :member(_) => true
      :twin | :pair(_) => has_chain(collars, collar.scroll, cut, rest)
        or collar.other_scroll() is some(other) and has_chain(collars, other, cut, rest)
    }
  }
}

// Returns the scrolls that reach the frame without the collar at `cut`.
pub fn linked_scrolls(collars: [Collar], cut: Int? = none) -> Set<Int> {
  claim every index: Int { result.has(index) == reaches_frame(collars, index, cut) }

  var linked = Set<Int>()
  loop {
    invariant every index: Int {
      if linked.has(index) { reaches_frame(collars, index, cut) }
    }

    var has_grown = false
    for at, collar in collars {
      invariant has_grown
        or every done in 0..at { cut == done or leads_to(collars[done], linked) is none }

      if cut == at { continue }
      next = leads_to(collar, linked) else continue
      proof chain_grows(collars, cut, at, next)
      linked.add(next)
      has_grown = true
    }

    if not has_grown {
      proof no_chain_is_missed(collars, cut, linked)
      return linked
    }
  }
}

// Returns the scrolls that reach the frame, but wouldn't if some one collar were cut.
pub fn hanging_scrolls(collars: [Collar]) -> Set<Int> {
  claim every index: Int {
    result.has(index)
      == (reaches_frame(collars, index, none) and not survives_any_cut(collars, index))
  }

  linked = linked_scrolls(collars)
  falls = parallel.filled_by(collars.size, cut => linked.difference(linked_scrolls(collars, cut)))
  var hanging = Set<Int>()
  for cut, fallen in falls {
    invariant every index: Int {
      hanging.has(index)
        == (linked.has(index) and any done in 0..cut { not reaches_frame(collars, index, done) })
    }

    hanging.add_all(fallen)
  }

  hanging
}

// If the collar is on the frame, a member or a linked scroll, this returns a scroll that it holds
// and that isn't linked yet.
fn leads_to(collar: Collar, linked: Set<Int>) -> Int? {
  other = collar.other_scroll() else collar.scroll
  if not (collar.support.is_fixed() or linked.has(collar.scroll) or linked.has(other)) {
    return none
  }

  if not linked.has(collar.scroll) {
    collar.scroll
  } else if not linked.has(other) {
    other
  } else {
    none
  }
}

// Whether the collar fastens the pair whose right scroll is at `right` to the frame, a member or an
// earlier pair.
fn anchors(collar: Collar, right: Int) -> Bool {
  collar.scroll / 2 == right / 2 and match collar.support {
    :frame | :member(_) => true
    :twin => false
    :pair(pair) => pair < right / 2
  }
}

// With two anchors, a new pair survives any cut, so the search never has to follow a chain. A
// fastening that isn't shared gives two, one on each side.
pub fn has_two_anchors(right: Int, collars: [Collar]) -> Bool {
  claim result == is_anchored_twice(right, collars)

  first = collars.find_where(collar => anchors(collar, right)) else return false
  collars[first + 1..].any(collar => anchors(collar, right))
}

pub spec fn is_anchored_twice(right: Int, collars: [Collar]) -> Bool {
  any i, a in collars {
    any j, b in collars { j < i and anchors(a, right) and anchors(b, right) }
  }
}
