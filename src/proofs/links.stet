// Lemmas about the chains that link scrolls to the frame.
part of gates

proof fn chain_grows(collars: [Collar], cut: Int?, at: Int, index: Int) {
  require 0 <= at < collars.size, cut != at, collars[at].holds(index)
  require collars[at].member is not none or match collars[at].other {
    none => true
    some(other) =>
      reaches_frame(collars, collars[at].scroll, cut) or reaches_frame(collars, other, cut)
  }

  claim reaches_frame(collars, index, cut)

  collar = collars[at]
  if collar.member is none and collar.other is some(other) {
    prove every chain: Chain {
      if has_chain(collars, collar.scroll, cut, chain) or has_chain(collars, other, cut, chain) {
        reaches_frame(collars, index, cut)
      }
    } by {
      prove has_chain(collars, index, cut, Chain { length: chain.length + 1 })
    }
  } else {
    prove has_chain(collars, index, cut, Chain { length: 1 })
  }
}

proof fn no_chain_is_missed(collars: [Collar], cut: Int?, linked: Set<Int>) {
  require every at, collar in collars { cut == at or collar.leads_to(linked) is none }

  claim every index: Int {
    if reaches_frame(collars, index, cut) { linked.has(index) }
  }

  prove every chain: Chain {
    every index: Int {
      if has_chain(collars, index, cut, chain) { linked.has(index) }
    }
  } by {
    chain_is_not_missed(collars, cut, linked, chain)
  }
}

proof fn chain_is_not_missed(collars: [Collar], cut: Int?, linked: Set<Int>, chain: Chain) {
  require every at, collar in collars { cut == at or collar.leads_to(linked) is none }
  decreases chain.length

  claim every index: Int {
    if has_chain(collars, index, cut, chain) { linked.has(index) }
  }

  if chain.length > 0 {
    chain_is_not_missed(collars, cut, linked, Chain { length: chain.length - 1 })
  }
}

proof fn chain_is_kept(collars: [Collar], more: [Collar], chain: Chain) {
  require collars.size <= more.size, identical(more[..collars.size], collars)
  decreases chain.length

  claim every index: Int {
    if has_chain(collars, index, none, chain) { has_chain(more, index, none, chain) }
  }

  if chain.length > 0 {
    chain_is_kept(collars, more, Chain { length: chain.length - 1 })
  }
}

// `more` has the collars of a new pair too, whose right scroll is at `right`.
proof fn anchored_pair_reaches_frame(collars: [Collar], more: [Collar], right: Size) {
  require right % 2 == 0, collars.size <= more.size, identical(more[..collars.size], collars)
  require every i in 0..right { reaches_frame(collars, i, none) }
  require every i in right..right + 2 { more.any(collar => collar.anchors(i)) }
  require every collar in more { (collar.other else 0) >= 0 }

  claim every i in 0..right + 2 { reaches_frame(more, i, none) }

  prove every chain: Chain {
    every index: Int {
      if has_chain(collars, index, none, chain) { has_chain(more, index, none, chain) }
    }
  } by {
    chain_is_kept(collars, more, chain)
  }

  prove every i in 0..right { reaches_frame(more, i, none) }
  prove every i in right..right + 2 { reaches_frame(more, i, none) } by {
    if more.find_where(collar => collar.anchors(i)) is some(at) { chain_grows(more, none, at, i) }
  }
}
