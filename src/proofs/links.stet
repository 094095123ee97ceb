// Lemmas about the chains that link scrolls to the frame.
part of gates

proof fn chain_grows(collars: [Collar], at: Int, index: Int) {
  require 0 <= at < collars.size, collars[at].holds(index)
  require collars[at].member is not none or match collars[at].other {
    none => true
    some(other) => reaches_frame(collars, collars[at].scroll) or reaches_frame(collars, other)
  }

  claim reaches_frame(collars, index)

  collar = collars[at]
  if collar.member is none and collar.other is some(other) {
    prove every chain: Chain {
      if has_chain(collars, collar.scroll, chain) or has_chain(collars, other, chain) {
        reaches_frame(collars, index)
      }
    } by {
      prove has_chain(collars, index, Chain { length: chain.length + 1 })
    }
  } else {
    prove has_chain(collars, index, Chain { length: 1 })
  }
}

proof fn no_chain_is_missed(collars: [Collar], linked: Set<Int>) {
  require every collar in collars { collar.leads_to(linked) is none }

  claim every index: Int {
    if reaches_frame(collars, index) { linked.has(index) }
  }

  prove every chain: Chain {
    every index: Int {
      if has_chain(collars, index, chain) { linked.has(index) }
    }
  } by {
    chain_is_not_missed(collars, linked, chain)
  }
}

proof fn chain_is_not_missed(collars: [Collar], linked: Set<Int>, chain: Chain) {
  require every collar in collars { collar.leads_to(linked) is none }
  decreases chain.length

  claim every index: Int {
    if has_chain(collars, index, chain) { linked.has(index) }
  }

  if chain.length > 0 {
    chain_is_not_missed(collars, linked, Chain { length: chain.length - 1 })
  }
}

proof fn chain_is_kept(collars: [Collar], more: [Collar], chain: Chain) {
  require collars.size <= more.size, identical(more[..collars.size], collars)
  decreases chain.length

  claim every index: Int {
    if has_chain(collars, index, chain) { has_chain(more, index, chain) }
  }

  if chain.length > 0 {
    chain_is_kept(collars, more, Chain { length: chain.length - 1 })
  }
}

// `more` has the collars of a new pair too, whose right scroll is at `right`.
proof fn anchored_pair_reaches_frame(collars: [Collar], more: [Collar], right: Size) {
  require right % 2 == 0, collars.size <= more.size, identical(more[..collars.size], collars)
  require every i in 0..right { reaches_frame(collars, i) }
  require every i in right..right + 2 { more.any(collar => collar.anchors(i)) }
  require every collar in more { (collar.other else 0) >= 0 }

  claim every i in 0..right + 2 { reaches_frame(more, i) }

  prove every chain: Chain {
    every index: Int {
      if has_chain(collars, index, chain) { has_chain(more, index, chain) }
    }
  } by {
    chain_is_kept(collars, more, chain)
  }

  prove every i in 0..right { reaches_frame(more, i) }
  prove every i in right..right + 2 { reaches_frame(more, i) } by {
    if more.find_where(collar => collar.anchors(i)) is some(at) { chain_grows(more, at, i) }
  }
}
