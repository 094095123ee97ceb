import ./fixtures { backing_pair, empty_gate, gate_of, level_pair }
import ./pairs { Pair }

fn spot(x: Int, y: Int) -> Spot { Spot { x, y } }

fn heights_left(heights: [F64], spots: [Spot]) -> List<F64> {
  gate = gate_of(heights.map(y => level_pair(y)))
  leave_out(gate, spots).pairs.map(pair => pair.right.centre.y)
}

expect Spot.read("370,1000") == spot(370, 1000) and Spot.read("0,10000") == spot(0, 10_000)
expect Spot.read(each("", "370", "370,", ",5", "1,2,3", "-1,5", "5,-1", "1.5,2", "1, 2")) is none

test "a point on the frame's edge or on a member is inside, and one just past the edge isn't" {
  // This arch passes just through (300, 900).
  frame = Frame { width: 1000, height: 1000, rise: 500, rails: [450] }
  inside = [spot(0, 0), spot(500, 0), spot(500, 500), spot(300, 900), spot(0, 1000), spot(9, 450)]
  outside = [spot(501, 0), spot(500, 501), spot(301, 900), spot(1, 1000), spot(0, 1001)]
  expect (inside[..] + outside).filter(one => one.is_outside(frame)) == outside
  expect spot(76, 0).is_outside(Frame { width: 151, height: 150 })
}

// A level C's back is 94 mm below its centre, and its curls reach only 60 mm above it.
test "the nearest iron is chosen, and not the nearest centre" {
  expect heights_left([200.0, 400.0], [spot(150, 295)]) == [200.0]
  expect heights_left([200.0, 400.0], [spot(237, 280)]) == [400.0]
}

test "a tie goes to the pair that's drawn first" {
  var pairs: List<Pair> = [level_pair(484.0), level_pair(284.0, true)]
  if each(false, true) { pairs.reverse() }
  middle = spot(150, 384)
  expect pairs[0].right.distance_to(middle.point()) == pairs[1].right.distance_to(middle.point())
  expect leave_out(gate_of(pairs), [middle]).pairs == [pairs[1]]
}

test "each point is measured against the whole design" {
  heights = [200.0, 400.0, 600.0]
  expect heights_left(heights, [spot(0, 200), spot(0, 201), spot(0, 200)]) == [400.0, 600.0]
  expect heights_left(heights, [spot(0, 200), spot(0, 400)]) == [600.0]
  expect heights_left(heights, [spot(0, 400), spot(0, 200)]) == [600.0]
}

expect leave_out(empty_gate(), [spot(0, 0)]) fails :no_scrolls
expect leave_out(empty_gate(), []) == empty_gate()

test "a refusal gives a point that chooses the loose scroll" {
  var backing = backing_pair(0.1)
  _ = backing.fastenings.remove(1)
  gate = gate_of([level_pair(400.0), backing])
  _ = leave_out(gate, [spot(0, 400)]) catch fault {
    expect fault.message()
      == "--omit would leave the C300 at 223,191 without two separate fastenings"
    expect leave_out(gate, [spot(0, 400), spot(223, 191)]) == empty_gate()
    return
  }

  panic("it wasn't refused")
}
