import ./fixtures { backing_pair, empty_gate, gate_of, level_pair, two_pair_gate }

test "a pair goes with all its collars, whichever scroll was fastened to which" {
  gate = two_pair_gate()
  expect gate.without([1]) == gate_of([level_pair(400.0)])

  var backing = backing_pair(0.1)
  backing.fastenings.truncate(2)
  expect gate.without([0]) == gate_of([backing])
}

test "no pair may be taken out, or all of them, and one may be named twice" {
  gate = two_pair_gate()
  expect gate.without([]) == gate
  expect gate.without([1, 0]) == empty_gate()
  expect gate.without([0, 0]) == gate.without([0])
}

test "a pair can't be taken out if another would swing on one collar, unless that goes too" {
  var backing = backing_pair(0.1)
  _ = backing.fastenings.remove(each(0, 1))
  gate = gate_of([level_pair(400.0), backing])
  expect gate.without([0]) fails WouldLoosen {
    loose: [Loose { lack: :separate_fastenings, .. }, _],
  }

  expect gate.without([0, 1]) == empty_gate()
}

test "scrolls that are well fastened to each other are loose if none is on the frame" {
  gate = two_pair_gate()
  between = gate.collars.filter(collar => collar.support is not :frame)
  expect loose_scrolls(gate.scrolls, between)
    == gate.scrolls.map(scroll => Loose { scroll, lack: :link_to_frame })
}

test "a scroll may be held, and linked to the frame, by one that was placed after it" {
  gate = two_pair_gate()
  collars = gate.collars.filter(collar => not (collar.support is :frame and collar.scroll < 2))
  expect collars.size == 6 and loose_scrolls(gate.scrolls, collars).is_empty()
}

test "scrolls that are well fastened to each other are loose if just one collar is on the frame" {
  gate = two_pair_gate()
  between = gate.collars.filter(collar => collar.support is not :frame)
  on_frame = gate.collars.filter(collar => collar.support is :frame)
  expect loose_scrolls(gate.scrolls, between + [on_frame[each(0..4)]])
    == gate.scrolls.map(scroll => Loose { scroll, lack: :second_link })
}
