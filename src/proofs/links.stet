// Lemmas about the chains that link scrolls to the frame.
part of links

proof fn chain_grows(collars: [Collar], cut: Int?, at: Int, index: Int) {
  require 0 <= at < collars.size, cut != at, collars[at].holds(index)
  require collars[at].support.is_fixed()
    or reaches_frame(collars, collars[at].scroll, cut)
    or collars[at].other_scroll() is some(other) and reaches_frame(collars, other, cut)

  claim reaches_frame(collars, index, cut)

  collar = collars[at]
  if not collar.support.is_fixed() and collar.other_scroll() is some(other) {
    prove every chain: Chain {
      if has_chain(collars, collar.scroll, cut, chain) or has_chain(collars, other, cut, chain) {
        reaches_frame(collars, index, cut)
      }
    } by {
      prove has_chain(collars, index, cut, Chain { length: chain.length + 1 })
    }
  } else {
    prove has_chain(collars, index, cut, Chain { length: 1 })
  }
}

proof fn no_chain_is_missed(collars: [Collar], cut: Int?, linked: Set<Int>) {
  require every at, collar in collars { cut == at or leads_to(collar, linked) is none }

  claim every index: Int {
    if reaches_frame(collars, index, cut) { linked.has(index) }
  }

  prove every chain: Chain {
    every index: Int {
      if has_chain(collars, index, cut, chain) { linked.has(index) }
    }
  } by {
    chain_is_not_missed(collars, cut, linked, chain)
  }
}

proof fn chain_is_not_missed(collars: [Collar], cut: Int?, linked: Set<Int>, chain: Chain) {
  require every at, collar in collars { cut == at or leads_to(collar, linked) is none }
  decreases chain.length

  claim every index: Int {
    if has_chain(collars, index, cut, chain) { linked.has(index) }
  }

  if chain.length > 0 {
    chain_is_not_missed(collars, cut, linked, Chain { length: chain.length - 1 })
  }
}

// A cut among the collars that are added is no cut among the earlier ones.
spec fn cut_among(collars: [Collar], cut: Int?) -> Int? {
  if cut is some(at) and 0 <= at < collars.size { cut } else { none }
}

proof fn chain_is_kept(collars: [Collar], more: [Collar], cut: Int?, chain: Chain) {
  require collars.size <= more.size, identical(more[..collars.size], collars)
  decreases chain.length

  claim every index: Int {
    if has_chain(collars, index, cut_among(collars, cut), chain) {
      has_chain(more, index, cut, chain)
    }
  }

  if chain.length > 0 {
    chain_is_kept(collars, more, cut, Chain { length: chain.length - 1 })
  }
}

// Whether the collar is on one of `count` scrolls, and any other that it holds is another of them.
spec fn is_within(collar: Collar, count: Int) -> Bool {
  0 <= collar.scroll < count
    and if collar.other_scroll() is some(other) { 0 <= other < count and other != collar.scroll }
}

spec fn is_held_twice(index: Int, collars: [Collar]) -> Bool {
  any i, a in collars {
    any j, b in collars { j < i and a.holds(index) and b.holds(index) }
  }
}

proof fn pair_survives_cut(collars: [Collar], right: Size, cut: Int?) {
  require right % 2 == 0, every collar in collars { is_within(collar, right + 2) }
  require every i in 0..right { reaches_frame(collars, i, cut) }
  require is_anchored_twice(right, collars)
  require every i in right..right + 2 { is_held_twice(i, collars) }

  claim every i in right..right + 2 { reaches_frame(collars, i, cut) }

  // One of the pair's anchors isn't cut, and links one twin.
  prove every at, collar in collars {
    if cut != at and anchors(collar, right) { reaches_frame(collars, collar.scroll, cut) }
  } by {
    if cut != at and anchors(collar, right) { chain_grows(collars, cut, at, collar.scroll) }
  }

  // One of the other twin's collars isn't cut either, and all that it could lead to is linked now.
  twin = if reaches_frame(collars, right, cut) { right + 1 } else { right }
  prove every at, collar in collars {
    if cut != at and collar.holds(twin) { reaches_frame(collars, twin, cut) }
  } by {
    if cut != at and collar.holds(twin) { chain_grows(collars, cut, at, twin) }
  }
}

proof fn chains_are_kept(collars: [Collar], more: [Collar], cut: Int?) {
  require collars.size <= more.size, identical(more[..collars.size], collars)

  claim every index: Int {
    if reaches_frame(collars, index, cut_among(collars, cut)) { reaches_frame(more, index, cut) }
  }

  prove every chain: Chain {
    every index: Int {
      if has_chain(collars, index, cut_among(collars, cut), chain) {
        has_chain(more, index, cut, chain)
      }
    }
  } by {
    chain_is_kept(collars, more, cut, chain)
  }
}

// `more` has the collars of a new pair too, whose right scroll is at `right`.
pub proof fn anchored_pair_is_firm(collars: [Collar], more: [Collar], right: Size) {
  require right % 2 == 0, collars.size <= more.size, identical(more[..collars.size], collars)
  require every collar in more { is_within(collar, right + 2) }
  require every i in 0..right {
    reaches_frame(collars, i, none) and survives_any_cut(collars, i)
  }

  require is_anchored_twice(right, more)
  require every i in right..right + 2 { is_held_twice(i, more) }

  claim every i in 0..right + 2 { reaches_frame(more, i, none) and survives_any_cut(more, i) }

  chains_are_kept(collars, more, none)
  pair_survives_cut(more, right, none)
  prove every cut in 0..more.size {
    every i in 0..right + 2 { reaches_frame(more, i, cut) }
  } by {
    chains_are_kept(collars, more, cut)
    pair_survives_cut(more, right, cut)
  }
}
