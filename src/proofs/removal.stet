// Lemmas that show that taking pairs out of a gate moves nothing, and so breaks no rule of place.
part of gates

proof fn fastening_keeps_its_collars(fastening: Fastening, index: Size, kept: [Int]) {
  claim identical(
    collars_among(fastening.collars_at(index), kept),
    if kept.find(index) is some(place) and fastening.among(kept) is some(left) {
      left.collars_at(place)
    } else {
      []
    },
  )
}

proof fn pair_keeps_its_collars(fastenings: [Fastening], index: Size, kept: [Int]) {
  claim identical(
    collars_among(collars_for(fastenings, index), kept),
    if kept.find(index) is some(place) {
      collars_for(fastenings.filter_map(fastening => fastening.among(kept)), place)
    } else {
      []
    },
  )

  if fastenings.last() is some(last) {
    rest = fastenings[..fastenings.size - 1]
    pair_keeps_its_collars(rest, index, kept)
    fastening_keeps_its_collars(last, index, kept)
  }
}

// Whether these are some of `count` pairs, in order.
spec fn is_choice(kept: [Int], count: Int) -> Bool {
  every i, index in kept {
    0 <= index < count and every j in 0..i { kept[j] < index }
  }
}

// `rest` has those of the pairs that are kept. Any others that are kept come after them all.
proof fn pairs_keep_their_collars(pairs: [Pair], rest: [Pair], kept: [Int]) {
  require every i, index in kept {
    0 <= index and every j in 0..i { kept[j] < index }
  }

  require rest.size <= kept.size
  require every i, index in kept { (index < pairs.size) == (i < rest.size) }
  require every i, pair in rest {
    identical(
      pair.fastenings,
      pairs[kept[i]].fastenings.filter_map(fastening => fastening.among(kept)),
    )
  }

  claim identical(collars_of(rest), collars_among(collars_of(pairs), kept))

  if pairs.last() is some(last) {
    index = pairs.size - 1
    if kept.find(index) is some(place) {
      pairs_keep_their_collars(pairs[..index], rest[..place], kept)
    } else {
      pairs_keep_their_collars(pairs[..index], rest, kept)
    }

    pair_keeps_its_collars(last.fastenings, index, kept)
  }
}

spec fn are_apart(collars: [Collar], bar: Bar) -> Bool {
  every i, collar in collars {
    every j in 0..i { not collars_clash(collar, collars[j], bar) }
  }
}

proof fn clash_is_unchanged(a: Collar, b: Collar, kept: [Int], bar: Bar) {
  claim if collar_among(a, kept) is some(new_a) and collar_among(b, kept) is some(new_b) {
    collars_clash(new_a, new_b, bar) == collars_clash(a, b, bar)
  }
}

proof fn collars_stay_apart(collars: [Collar], kept: [Int], bar: Bar) {
  require are_apart(collars, bar)

  claim are_apart(collars_among(collars, kept), bar)

  if collars.last() is some(last) {
    before = collars[..collars.size - 1]
    collars_stay_apart(before, kept, bar)
    if collar_among(last, kept) is some(newest) {
      prove every collar in before {
        if collar_among(collar, kept) is some(other) { not collars_clash(newest, other, bar) }
      } by {
        clash_is_unchanged(last, collar, kept, bar)
      }

      prove every other in collars_among(before, kept) { not collars_clash(newest, other, bar) }
    }
  }
}

proof fn scrolls_keep_their_room(gate: Gate, scrolls: [Scroll], kept: [Int]) {
  require is_choice(kept, gate.pairs.size), are_scrolls_of(scrolls, gate.scrolls, kept)

  claim every scroll in scrolls { is_inside(scroll, gate.frame, gate.bar) }
  claim every scroll in scrolls { is_clear_of_members(scroll, gate.frame, gate.bar) }
  claim every i, scroll in scrolls {
    every j in 0..i { not scroll.overlaps(scrolls[j], gate.bar) }
  }

  prove every i in 0..scrolls.size {
    every j in 0..i { old_index(j, kept) < old_index(i, kept) }
  }
}

proof fn indexes_correspond(kept: [Int], count: Int, before: Int, after: Int) {
  require is_choice(kept, count), before >= 0

  claim (new_index(before, kept) == after)
    == (0 <= after < 2 * kept.size and old_index(after, kept) == before)
}

proof fn collar_keeps_its_room(
  frame: Frame,
  members: [Member],
  bar: Bar,
  all: [Scroll],
  scrolls: [Scroll],
  kept: [Int],
  collar: Collar,
  moved: Collar,
) {
  require is_choice(kept, all.size / 2), are_scrolls_of(scrolls, all, kept)
  require identical(collar_among(collar, kept), some(moved)), collar.scroll >= 0
  require is_clear_of_iron(collar, frame, members, bar, all)

  claim is_clear_of_iron(moved, frame, members, bar, scrolls)

  prove every index, scroll in scrolls {
    if moved.holds(index) {
      not collar_room.cramps_collar(scroll, moved.meeting(index), bar)
    } else {
      not is_in_way(scroll, moved, bar)
    }
  } by {
    indexes_correspond(kept, all.size / 2, collar.scroll, index)
    indexes_correspond(kept, all.size / 2, collar.other_scroll() else 0, index)
    prove moved.holds(index) == collar.holds(old_index(index, kept))
    prove identical(scroll, all[old_index(index, kept)])
  }
}
