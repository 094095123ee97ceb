import ./fixtures { beside_upright }

fn joining(scroll: Int, other: Int?) -> Collar { Collar { ..collar_at(0.0, 0.0), scroll, other } }

test "a chain may run either way through a collar, and through the collars in any order" {
  chain = [joining(2, 0), joining(6, 2), joining(6, 4), joining(4, none)]
  expect linked_scrolls(chain) == Set.of([0, 2, 4, 6])
  expect linked_scrolls(chain.reversed()) == Set.of([0, 2, 4, 6])
}

test "scrolls that only hold each other aren't linked to the frame" {
  ring = [joining(0, 1), joining(2, 0), joining(3, 1), joining(2, 3)]
  expect linked_scrolls(ring + [joining(4, none)]) == Set.of([4])
}

test "a middle upright links both twins to the frame" {
  member = beside_upright(0, 12).0.members()[0]
  expect linked_scrolls([joining(3, 1), Collar { ..joining(0, 1), member }]) == Set.of([0, 1, 3])
}

test "a group needs two collars to hold it, even to a scroll that's firm" {
  group = [joining(2, 0), joining(2, 0), joining(4, 2), joining(4, 0)]
  expect hanging_scrolls(group + [joining(0, none)]) == Set.of([0, 2, 4])
  expect hanging_scrolls(group + [joining(0, none), joining(each(0, 2, 4), none)]).is_empty()
  expect hanging_scrolls(group + [joining(6, 0), joining(6, none), joining(6, none)])
    == Set.of([0, 2, 4])
}

test "a collar round three bars counts as one" {
  shared = Collar { ..joining(0, 1), member: beside_upright(0, 12).0.members()[0] }
  expect hanging_scrolls([shared, joining(0, 1)]) == Set.of([0, 1])
  expect hanging_scrolls([shared, shared]).is_empty()
}

test "twins that hold each other need only one collar each to the frame" {
  expect hanging_scrolls([joining(0, none), joining(1, none), joining(0, 1)]).is_empty()
}
