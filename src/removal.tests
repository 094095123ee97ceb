import ./fixtures { backing_pair, empty_gate, gate_of, level_pair, two_pair_gate }

test "a pair goes with all its collars, whichever scroll was fastened to which" {
  gate = two_pair_gate()
  expect gate.without([1]) == gate_of([level_pair(400.0)])

  var backing = backing_pair(0.1)
  backing.fastenings.truncate(2)
  expect gate.without([0]) == gate_of([backing])
}

test "no pair may be taken out, or all of them, and one may be named twice" {
  gate = two_pair_gate()
  expect gate.without([]) == gate
  expect gate.without([1, 0]) == empty_gate()
  expect gate.without([0, 0]) == gate.without([0])
}

test "a pair can't be taken out if another would swing on one collar, unless that goes too" {
  var backing = backing_pair(0.1)
  _ = backing.fastenings.remove(each(0, 1))
  gate = gate_of([level_pair(400.0), backing])
  expect gate.without([0]) fails WouldLoosen {
    loose: [Loose { lack: :separate_fastenings, .. }, _],
  }

  expect gate.without([0, 1]) == empty_gate()
}
