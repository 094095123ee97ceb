import ./fixtures { collar_at, middle_upright, two_pair_gate }

test "a middle upright's thickness doesn't count toward the space between a twin's collars" {
  shared = collar_at(50.0, 400.0, 0, middle_upright(100))
  (x, is_separate) = each((-149.0, false), (-150.0, true))
  form = Form { shape: :c, size: 300 }
  expect has_separate_collars(1, form, [shared, collar_at(x, 400.0)]) == is_separate
}

test "scrolls that are well fastened to each other are loose if none is on the frame" {
  gate = two_pair_gate()
  between = gate.collars.filter(collar => collar.support is not :frame)
  expect loose_scrolls(gate.scrolls, between)
    == gate.scrolls.map(scroll => Loose { scroll, lack: :link_to_frame })
}

test "a scroll may be held, and linked to the frame, by one that was placed after it" {
  gate = two_pair_gate()
  collars = gate.collars.filter(collar => not (collar.support is :frame and collar.scroll < 2))
  expect collars.size == 6 and loose_scrolls(gate.scrolls, collars).is_empty()
}

test "scrolls that are well fastened to each other are loose if just one collar is on the frame" {
  gate = two_pair_gate()
  between = gate.collars.filter(collar => collar.support is not :frame)
  on_frame = gate.collars.filter(collar => collar.support is :frame)
  expect loose_scrolls(gate.scrolls, between + [on_frame[each(0..4)]])
    == gate.scrolls.map(scroll => Loose { scroll, lack: :second_link })
}
