// Takes pairs out of a finished gate, if the scrolls that are left can do without them.
part of gates

pub data WouldLoosen { loose: List<Loose> }

// Returns the gate without the pairs at these indexes and their collars.
pub fn Gate.without(self, omitted: [Int]) -> Gate {
  spec staying = range_list(0, @pairs.size).filter(index => not omitted.has(index))

  // All the other scrolls stay as they were, and so do all the collars that hold only those.
  claim if succeeds { result.frame == @frame and identical(result.bar, @bar) }
  claim if succeeds { are_scrolls_of(result.scrolls, @scrolls, staying) }
  claim if succeeds { identical(result.collars, collars_among(@collars, staying)) }

  // It's refused just when one of them would be loose.
  claim succeeds == @holds_together(staying)

  indexes = List.filled_by(@pairs.size, index => index)
  prove identical(indexes, range_list(0, @pairs.size))  // This saves a long search.
  kept = indexes.filter(index => not omitted.has(index))
  prove identical(kept, staying)

  var pairs = List<Pair>(), scrolls = List<Scroll>(), collars = List<Collar>()
  for done, index in kept {
    invariant pairs.size == done and scrolls.size == 2 * done
    invariant identical(collars, collars_of(pairs))
    invariant every i, pair in pairs {
      identical(scrolls[2 * i], pair.right) and identical(scrolls[2 * i + 1], pair.right.mirrored())
    }

    invariant collars.size == pairs.sum(pair => collars_needed(pair.fastenings))
    invariant every collar in collars {
      collar.is_between_twins() or any image in collars { is_mirror_image(collar, image) }
    }

    invariant every collar in collars { joins_only_twins_across_member(collar) }

    pair = @pairs[index].among(kept)
    collars.append(pair.collars(scrolls.size))
    scrolls.extend([pair.right, pair.right.mirrored()])
    pairs.push(pair)
  }

  // Nothing has moved, so the rules about where iron may be still hold.
  proof pairs_keep_their_collars(@pairs, pairs, kept)
  proof scrolls_keep_their_room(self, scrolls, kept)
  proof collars_stay_apart(@collars, kept, @bar)
  prove every collar in @collars {
    if collar_among(collar, kept) is some(moved) { moved.touches(@frame, @bar, scrolls) }
  }

  prove every collar in @collars {
    if @frame.members() returns members and collar_among(collar, kept) is some(moved) {
      is_clear_of_iron(moved, @frame, members, @bar, scrolls)
    }
  } by {
    if @frame.members() returns members and collar_among(collar, kept) is some(moved) {
      collar_keeps_its_room(@frame, members, @bar, @scrolls, scrolls, kept, collar, moved)
    }
  }

  loose = loose_scrolls(scrolls, collars)
  if not loose.is_empty() { fail WouldLoosen { loose } }
  Gate { frame: @frame, bar: @bar, pairs, scrolls, collars }
}

// These turn a scroll's index in the whole gate into its index among the kept pairs, and back.
spec fn new_index(index: Int, kept: [Int]) -> Int? {
  2 * (try Size.of(try kept.find(index / 2))) + index % 2
}

spec fn old_index(index: Int, kept: [Int]) -> Int { 2 * (kept.get(index / 2) else -1) + index % 2 }

// Whether these are just the scrolls of the kept pairs, in order and unchanged.
pub spec fn are_scrolls_of(scrolls: [Scroll], all: [Scroll], kept: [Int]) -> Bool {
  scrolls.size == 2 * kept.size and every i, scroll in scrolls {
    0 <= old_index(i, kept) < all.size and identical(scroll, all[old_index(i, kept)])
  }
}

// Returns the collars that hold only kept scrolls, in order and unchanged but for their indexes.
pub spec fn collars_among(collars: [Collar], kept: [Int]) -> List<Collar> {
  collars.filter_map(collar => collar_among(collar, kept))
}

spec fn collar_among(collar: Collar, kept: [Int]) -> Collar? {
  scroll = try new_index(collar.scroll, kept)
  :pair(pair) = collar.support else return Collar { ..collar, scroll }
  Collar { ..collar, scroll, support: :pair(try Size.of(try kept.find(pair))) }
}

// Whether each kept scroll would still have two separate collars, and a chain to the frame
// whichever one collar were cut.
pub spec fn Gate.holds_together(self, kept: [Int]) -> Bool {
  collars = collars_among(@collars, kept)
  every i in 0..2 * kept.size {
    @scrolls.get(old_index(i, kept)) is some(scroll)
      and hangs_on_two(i, scroll.form, collars)
      and reaches_frame(collars, i, none)
      and survives_any_cut(collars, i)
  }
}
