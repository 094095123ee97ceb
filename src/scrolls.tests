fn ends(scroll: Scroll, index: Int) -> (Point, Point) {
  arc = scroll.arcs[index]
  if scroll.runs_clockwise(index) { (arc.end(), arc.start()) } else { (arc.start(), arc.end()) }
}

test "a form reads back as it's written" (form: Form) { expect Form.read("{form}") == form }

test "a form is a letter and a size" {
  expect Form.read("s240") == Form { shape: :s, size: 240 }
  expect Form.read(each("", "C", "300", "X300", "C0", "C-5", "C10001", "C3.5", "é30")) is none
}

test "a scroll is one unbroken bar, however it's laid" {
  var scroll = Form { shape: each(Shape.all), size: 300 }.bend(6.0)
  length = scroll.bar_length()
  scroll.move(each(0.0, 1.0), point(40.0, -7.0))
  if each(false, true) { scroll = scroll.mirrored() }
  for i in 1..scroll.arcs.size {
    expect distance(ends(scroll, i - 1).1, ends(scroll, i).0) < 1e-9
  }

  expect scroll.bar_length() == length
}

test "a scroll's size is its greatest length over the outside of the bar" {
  scroll = Form { shape: each(Shape.all), size: 300 }.bend(6.0)
  expect scroll.distance_to(point(each(-147.0, 147.0), 0.0)) < 1e-9
  for degrees in 0..360 {
    direction = heading(F64(degrees).to_radians())
    expect scroll.arcs.all(arc => arc.farthest_along(direction).length() < 147.0 + 1e-9)
  }
}

test "a C needs just 15 bars and an S just 20, for any bar that's given to a micron" {
  (shape, bars) = each((Shape.c, 15), (Shape.s, 20))
  for microns in 1000..=100_000 {
    bar = "{microns / 1000}.{(microns % 1000).zero_pad(3)}".to_float() else panic("it's a number")
    least = (bars * microns).ceil_div(1000)
    expect Form { shape, size: least }.can_bend(bar)
    expect not Form { shape, size: least - 1 }.can_bend(bar)
  }
}

test "the tightest scroll leaves room for a collar between its turns" {
  (shape, size) = each((Shape.c, 150), (Shape.s, 200))
  expect not Form { shape, size: size - 1 }.can_bend(10.0)
  turns = Form { shape, size }.bend(10.0).arcs

  // From the middle of one turn to the next, that's a bar, a lip and a quarter of a bar to spare.
  for i in 0..turns.size {
    for j in i + 4..turns.size { expect turns[i].distance_to_arc(turns[j]) > 16.0 }
  }
}

test "scrolls end to end overlap only once their bars do" {
  left = Form { shape: each(Shape.all), size: 300 }.bend(6.0)
  (apart, overlaps) = each((300.01, false), (299.99, true), (100.0, true), (0.0, true))
  var right = copy left
  right.move(0.0, point(apart, 0.0))
  expect left.overlaps(right, 6.0) == overlaps
}
