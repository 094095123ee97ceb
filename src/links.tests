import ./collars { Support }
import ./fixtures { collar_at, middle_upright }

fn fastened(scroll: Int, support: Support) -> Collar { collar_at(0.0, 0.0, scroll, support) }

fn on_frame(scroll: Int) -> Collar { fastened(scroll, :frame) }

fn joining(scroll: Int, other: Int) -> Collar {
  collar = fastened(scroll, if other / 2 == scroll / 2 { :twin } else { :pair(other / 2) })
  expect collar.other_scroll() == other
  collar
}

// This holds scrolls 0 and 1.
fn round_middle_upright() -> Collar { fastened(0, middle_upright(12)) }

test "a chain may run either way through a collar, and through the collars in any order" {
  chain = [joining(2, 0), joining(6, 2), joining(6, 4), on_frame(4)]
  expect linked_scrolls(chain) == Set.of([0, 2, 4, 6])
  expect linked_scrolls(chain.reversed()) == Set.of([0, 2, 4, 6])
}

test "scrolls that only hold each other aren't linked to the frame" {
  ring = [joining(0, 1), joining(2, 0), joining(3, 1), joining(2, 3)]
  expect linked_scrolls(ring + [on_frame(4)]) == Set.of([4])
}

test "a middle upright links both twins to the frame" {
  expect linked_scrolls([joining(3, 1), round_middle_upright()]) == Set.of([0, 1, 3])
}

test "a group needs two collars to hold it, even to a scroll that's firm" {
  group = [joining(2, 0), joining(2, 0), joining(4, 2), joining(4, 0)]
  expect hanging_scrolls(group + [on_frame(0)]) == Set.of([0, 2, 4])
  expect hanging_scrolls(group + [on_frame(0), on_frame(each(0, 2, 4))]).is_empty()
  expect hanging_scrolls(group + [joining(6, 0), on_frame(6), on_frame(6)]) == Set.of([0, 2, 4])
}

test "a collar round three bars counts as one" {
  shared = round_middle_upright()
  expect hanging_scrolls([shared, joining(0, 1)]) == Set.of([0, 1])
  expect hanging_scrolls([shared, shared]).is_empty()
}

test "twins that hold each other need only one collar each to the frame" {
  expect hanging_scrolls([on_frame(0), on_frame(1), joining(0, 1)]).is_empty()
}

test "one collar round a middle upright is only one anchor for the twins that share it" {
  between = collar_at(0.0, 400.0, 2, :twin)
  shared = collar_at(0.0, 400.0, 2, middle_upright(12))
  expect not has_two_anchors(2, [shared, between]) and has_two_anchors(2, [shared, between, shared])
}
