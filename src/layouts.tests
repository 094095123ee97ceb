import ./fixtures { upright }

const garden = Frame { width: 900, height: 1400, rails: [450, 900] }

fn fault_with(uprights: [Upright]) -> Fault? { fault_in(Frame { ..garden, uprights }) }

test "a rail may come close to the bottom, the top or another rail, but not touch it" {
  expect fault_in(Frame { ..garden, rails: [11, 32, 1389] }) is none
  expect fault_in(Frame { ..garden, rails: [10, 30, 1390], rail_size: 19 }) is none
  expect fault_in(Frame { ..garden, rails: [400, 420] }) == :rails_meet(400, 420)
  y = each(0, 10, 1390, 1400, 5000)
  expect fault_in(Frame { ..garden, rails: [y] }) == :rail_meets_frame(y)
}

test "an upright may come close to a side, its image or another upright, but not touch it" {
  expect fault_with([upright(7, 0, 1400), upright(20, 0, 1400), upright(443, 0, 1400)]) is none
  expect fault_with([upright(each(444, 900), 0, 1400)]) is some(:upright_meets_side(_))
  expect fault_with([upright(each(1, 6), 0, 1400)]) is some(:upright_meets_image(_))
  expect fault_with([upright(0, 0, 900), upright(each(0, 12), 450, 1400)])
    is some(:uprights_meet(_, _))
}

test "uprights on opposite sides of a rail don't touch" {
  expect fault_with([upright(50, 0, 450), upright(each(50, 55), 450, 900)]) is none
}

test "an upright runs from the bottom or a rail, up to a higher rail or the top" {
  expect fault_with([upright(50, each(1, 460, 1400), 1400)]) is some(:wrong_low(_))
  expect fault_with([upright(50, 900, each(0, 450, 900, 1399, 1401))]) is some(:wrong_high(_))
}

// The arch passes just through (300, 400), which is on the rail's near face.
test "an end has to sit wholly on its rail, which an arch cuts short" {
  (y, low, high) = each((410, 0, 410), (390, 390, 500))
  frame = Frame { width: 1000, height: 500, rise: 500, rails: [y] }
  expect fault_in(Frame { ..frame, uprights: [upright(294, low, high)] }) is none
  expect fault_in(Frame { ..frame, uprights: [upright(295, low, high)] }) is some(:end_off_rail(_))

  // A full upright may meet the arch before it reaches the rail.
  expect fault_in(Frame { ..frame, uprights: [upright(each(295, 493), 0, 500)] }) is none
}
