const post = Member { kind: :upright, left: 50.0, right: 62.0, bottom: 0.0, top: 400.0 }

test "clearance is the distance to the nearest face or corner, and is negative in the iron" {
  (x, y, clearance) = each(
    (40.0, 200.0, 10.0),
    (62.0, 200.0, 0.0),
    (56.0, 407.0, 7.0),
    (65.0, 404.0, 5.0),
    (54.0, 200.0, -4.0),
    (56.0, 399.0, -1.0),
  )
  expect post.clearance(point(x, y)) == clearance
  expect post.mirrored().clearance(point(-x, y)) == clearance
}
